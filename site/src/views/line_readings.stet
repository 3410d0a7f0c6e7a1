// Lists every entry of the ticket with what was made of it, so that any reading can be changed.
import ../ingredient { Kind }
import ../lines { Line }
import ../state/desk
import ../state/setters

const left_out = "leave_out"

pub view LineReadings() {
  live all = desk.checked.lines
  live counted = desk.checked.items.size
  live unrecognized = @all.count(line => line.is_unrecognized())

  <details class="readings">
    <summary>
      <span id="tally">
        "{@counted} counted, {@unrecognized} unrecognized, {@all.size - @counted - @unrecognized} set aside."
      </span>
      " Review or change"
    </summary>
    <ul>
      for line in @all key line.key {
        <li>
          <p class="quoted">
            <span class="note">"Line {line.entry.line}"</span><code>{line.entry.text}</code>
          </p>
          <Reading line={line}/>
        </li>
      }
    </ul>
  </details>
}

view Reading(line: Line) {
  if line.entry.role == :heading {
    <span class="note">"Names the columns"</span>
  } else if line.entry.role == :remark and line.entry.row is none {
    <span class="note">"Not an ingredient"</span>
  } else {
    <select
      aria-label="Reading of “{line.entry.text}”"
      value={reading_of(line)}
      on.change={change(line, value)}
    >
      if line.is_unrecognized() { <option value="">"Unrecognized"</option> }
      for kind in Kind.all { <option value={kind.name}>{kind.label}</option> }
      <option value={left_out}>"Not counted"</option>
    </select>
  }
}

fn reading_of(line: Line) -> Text {
  match line.status {
    :counted(item) => item.kind.name
    :unrecognized(_) => ""
    :set_aside => left_out
  }
}

fn change(line: Line, reading: Str) {
  if Kind.from_name(reading) is some(kind) {
    setters.choose(line, :count_as(kind))
  } else if reading == left_out {
    setters.choose(line, :leave_out)
  }
}
