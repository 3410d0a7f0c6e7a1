// On a phone the verdict is far below the ticket, so this keeps it in sight and leads to it.
import ../desk
import ../wording
import ./verdict_card { VerdictIcon }

pub view VerdictBar() {
  live judgment = desk.checked.judgment

  if not desk.has_ticket { return }
  <button
    class="plain verdict-bar"
    data-verdict={@judgment.verdict}
    on.click={Window.scroll_to("verdict")}
  >
    <VerdictIcon outcome={@judgment.verdict}/>
    <b>{wording.headline(@judgment.verdict)}</b>
    <span>{wording.in_brief(desk.checked)}</span>
  </button>
}
