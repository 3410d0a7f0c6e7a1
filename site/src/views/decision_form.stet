// What she decided about the open truck, which is hers and no part of the verdict.
import icons { Icon }
import ../answers { Decision }
import ../log_entry
import ../state/desk
import ../state/setters

pub view DecisionForm() {
  entry = desk.open_entry else return

  <section class="decision" aria-labelledby="decision-title">
    <header>
      <h2 id="decision-title">"Your decision on {entry.name}"</h2>
      <div class="segmented" role="group" aria-labelledby="decision-title">
        <Choice decision={none} label="Undecided"/>
        for decision in Decision.all { <Choice decision={decision} label={decision.label}/> }
      </div>
    </header>
    if entry.is_flagged() { <p role="alert"><Flag/></p> }
    <label>
      "Note"
      <textarea rows="1" value={entry.note} on.input={setters.set_note(value)}></textarea>
    </label>
  </section>
}

view Choice(decision: Decision?, label: Str) {
  live is_chosen = desk.given.load.decision == decision

  <button
    aria-pressed={@is_chosen}
    on.click={setters.decide(if @is_chosen { none } else { decision })}
  >
    {label}
  </button>
}

pub view Flag() {
  <strong class="flag"><Icon name={icons.flag}/>" {log_entry.flag}"</strong>
}
