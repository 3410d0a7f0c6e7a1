// Asks about the rows that couldn't be counted, and about columns that had to be assumed.
import ../answers { Choice }
import ../form
import ../ingredient { Kind }
import ../lines { Line, Question }
import ../review
import ../show
import ../state/desk
import ../state/setters

pub view RowQuestions() {
  if review.has_assumed_columns(desk.reading) {
    <div class="question" class.open={not desk.given.load.has_confirmed_columns}>
      <p>"No line above the rows names their columns, so their order is a guess."</p>
      <label>
        <input
          type="checkbox"
          checked={desk.given.load.has_confirmed_columns}
          on.change={setters.confirm_columns(checked)}
        />
        "They are target, actual, moisture and absorption"
      </label>
      <p class="note">
        "If they aren’t, type a line above them, such as “Material Actual Target”."
      </p>
    </div>
  }
  for line in desk.checked.lines key line.key {
    // A missing unit has a question of its own, which stays so that it can be changed.
    if line.status is :unrecognized(question) and question is not :no_unit(_) {
      <RowQuestion line={line} question={question}/>
    }
  }
}

view RowQuestion(line: Line, question: Question) {
  live number = line.entry.line

  <div class="question open row-question">
    if line.entry.caption is some(caption) {
      <p class="quoted"><span class="note">"Under"</span><code>{caption}</code></p>
    }
    <p class="quoted"><span class="note">"Line {@number}"</span><code>{line.entry.text}</code></p>
    <p class="asked">{ask(question, line)}</p>
    <div class="row">
      if guess_in(question) is some(kind) {
        words = "Count as {kind.label.lower_ascii()}"
        <button
          class="primary"
          aria-label="{words}, line {@number}"
          on.click={setters.choose(line, :count_as(kind))}
        >
          {words}
        </button>
      }
      if line.entry.row is not none and question != :further_water { <KindPicker line={line}/> }
      <button aria-label="Leave out line {@number}" on.click={setters.choose(line, :leave_out)}>
        "Leave out"
      </button>
    </div>
  </div>
}

// The choice waits for a button, since the arrow keys change a closed select at every press.
view KindPicker(line: Line) {
  var picked: Kind? = none

  <select aria-label="What line {line.entry.line} is" value={edit @picked}>
    <option value="">"Choose what it is…"</option>
    for kind in Kind.all { <option value={kind.name}>{kind.label}</option> }
  </select>
  if @picked is some(kind) {
    <button
      class="primary"
      aria-label="Confirm line {line.entry.line}"
      on.click={setters.choose(line, :count_as(kind))}
    >
      "Confirm"
    </button>
  }
}

fn guess_in(question: Question) -> Kind? {
  match question {
    :unfamiliar(guess) | :repeats(_, guess) | :same_amount(_, guess) => guess
    :same_material(_, guess) => guess
    :one_figure(kind) | :confirm_amount(kind) => kind
    else => none
  }
}

fn ask(question: Question, asked: Line) -> Text {
  match question {
    :unreadable =>
      "Its weights can’t be read. Correct the ticket’s text, or leave it out if it’s no ingredient."
    :unclear_amount =>
      "This may be added water or ice, but its amount is in doubt. Correct the ticket’s text, or "
        + "leave it out and enter any such water under “{form.site_label}”."
    :further_water => "It has a second amount, which may be water or ice. Give that its own line in the ticket’s text, "
      + "or leave this line out and enter all of its water under “{form.site_label}”."
    :confirm_amount(_) => "Is {amount_on(asked)} what actually went in, and on no other line?"
    :unfamiliar(_) => "This label is unfamiliar. What is it?"
    :repeats(line, _) =>
      "Line {line} has the same label. Is this a second batch, or the same one again?"
    :same_amount(line, _) => "Line {line} has the same amount. Is this more, or the same again?"
    :same_material(line, _) =>
      "Line {line} may be the same material. Is this more of it, or the same again?"
    :one_figure(_) => "It has only one figure. Is that what actually went in?"
    :no_unit(_) => "It has no unit."
    :wrong_unit(kind) =>
      "{kind.label} is weighed, but this is a volume. Correct it, or say what else it is."
    :no_target(kind) => "{kind.label} needs a target and an actual weight, but this has one figure."
  }
}

fn amount_on(line: Line) -> Text {
  printed = line.entry.row else panic("only an amount that was read is asked about")
  "{show.number(printed.actual)} {printed.unit?.symbol else ""}".trim()
}
