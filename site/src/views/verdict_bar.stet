// On a phone the verdict is far below the ticket, so this keeps it in sight and leads to it and
// to the log.
import ../state/desk
import ../wording
import ./pour_log { LogButton }
import ./verdict_card { VerdictIcon }

pub view VerdictBar() {
  <div class="bottom-bar"><VerdictButton/><LogButton/></div>
}

view VerdictButton() {
  live judgment = desk.checked.judgment

  if not desk.has_ticket { return }
  <button
    class="plain verdict-bar"
    data-verdict={@judgment.verdict}
    on.click={Window.scroll_to("verdict")}
  >
    <VerdictIcon outcome={@judgment.verdict}/>
    <b>{wording.headline(@judgment.verdict)}</b>
    <span>{wording.in_brief(desk.checked)}</span>
  </button>
}
