// Asks her to confirm unlikely figures. Each question stays once it's answered, so that the answer
// can be taken back.
import ../answers { Concern }
import ../concerns
import ../lines { Line }
import ../show
import ../state/desk
import ../state/setters
import ../units { System }
import ../wording

pub view ConcernQuestions() {
  for line in desk.checked.lines key line.key {
    if desk.checked.concern_about(line) is some(concern) {
      <ConcernQuestion line={line} concern={concern}/>
    }
  }
}

view ConcernQuestion(line: Line, concern: Concern) {
  live is_confirmed = desk.given.load.confirmed.get(line.key) == concern

  <div class="question" class.open={not @is_confirmed}>
    <p class="quoted">
      <span class="note">"Line {line.entry.line}"</span><code>{line.entry.text}</code>
    </p>
    <p class="asked">{ask(concern, line, desk.system)}</p>
    <label>
      <input
        type="checkbox"
        aria-label="{answer(concern)}, line {line.entry.line}"
        checked={@is_confirmed}
        on.change={setters.confirm(line, if checked { concern } else { none })}
      />
      {answer(concern)}
    </label>
  </div>
}

fn ask(concern: Concern, line: Line, system: System) -> Text {
  match concern {
    :higher_total(rows_water) => {
      total = concerns.higher_total(line, rows_water, system) else panic("it has such a total")
      unit = total.unit_in(system)
      "The plant’s total is {show.amount(total.number, unit)} of water, but the rows come to "
        + "{show.count_of(rows_water, unit, 1)} {unit.symbol}. Look for a row that’s missing or "
        + "misread, and correct the ticket’s text."
    }
    :dry(used) => {
      finding = if line.ingredient()?.kind == :sand {
        "this sand has no free water"
      } else {
        "this stone is far from saturated"
      }

      "At {wording.describe_moisture(used)}, {finding}. That’s unusual, and a wrong figure could "
        + "add to the allowance, so check with the plant."
    }
  }
}

table answer(concern: Concern) -> Str {
  :higher_total(_) => "Go by the rows for this truck"
  :dry(_)          => "These figures are right for this truck"
}
