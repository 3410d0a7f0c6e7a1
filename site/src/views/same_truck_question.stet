// Asks whether a ticket that has a logged truck's number, or was pasted over its ticket, is that
// truck's.
import ../state/desk
import ../state/moves
import ../state/setters
import ./decision_form { Flag }

pub view SameTruckQuestion() {
  if not desk.given.load.identity.is_in_doubt() or not desk.has_ticket { return }
  <div class="question open same-truck">
    <p class="asked">
      if desk.namesakes.is_empty() {
        "This ticket may have been a logged truck’s, but no truck in the log matches it now."
      } else {
        if desk.namesakes.first_where(it => it.place == desk.given.load.identity.pasted_over())
            is some(last) {
          "This was pasted while {last.name} was open, and has other text. "
        } else {
          "Ticket {desk.namesakes[0].name} is already in the log, with other text. "
        }
        "Is this the same truck? If so, this text corrects its ticket, and any water that you type here is added to its own."
      }
    </p>
    for entry in desk.namesakes key entry.place {
      <div class="row">
        <button
          aria-label="Same truck as load {entry.place}"
          on.click={moves.answer_same_truck(entry.place)}
        >
          "Same truck"
        </button>
        <span class="note">
          "Load {entry.place} in the log, with {entry.added_text()} added on site"
        </span>
        if entry.is_flagged() { <Flag/> }
      </div>
    }
    <div class="row">
      <button on.click={setters.answer_another_truck()}>"Another truck"</button>
    </div>
  </div>
}
