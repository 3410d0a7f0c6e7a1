// Asks for the units and the moisture figures that the ticket leaves out. Each question stays once
// it's answered, so that a field doesn't vanish under her fingers.
import ../lines { Line }
import ../moisture { Basis }
import ../review
import ../state/desk
import ../state/setters
import ../units { Unit }
import ../wetness
import ./number_field { NumberField }

live aggregates = desk.checked.lines.filter(line => line.ingredient()?.kind.is_aggregate() == true)

pub view FigureQuestions() {
  for line in desk.checked.lines key line.key {
    if needs_unit(line) { <UnitQuestion line={line}/> }
  }
  if review.needs_basis(desk.checked.lines) { <BasisQuestion/> }
  for line in @aggregates key line.key { <MoistureQuestion line={line}/> }
}

fn needs_unit(line: Line) -> Bool {
  was_answered = desk.given.project.units.has(line.entry.label_key())
  line.status is :unrecognized(:no_unit(_))
    or (line.status != :set_aside
      and line.entry.row is some(row)
      and row.unit is none
      and was_answered)
}

view UnitQuestion(line: Line) {
  live chosen = desk.given.project.units.get(line.entry.label_key())

  <div class="question" class.open={@chosen is none}>
    <p>"What is " <b>{line.entry.label}</b> " measured in? The ticket doesn’t say."</p>
    <div class="segmented">
      for unit in Unit.all {
        <button
          aria-label="{line.entry.label} in {unit.symbol}"
          aria-pressed={@chosen == unit}
          on.click={setters.set_unit(line, unit)}
        >
          {unit.symbol}
        </button>
      }
    </div>
  </div>
}

view BasisQuestion() {
  <fieldset class="question" class.open={desk.checked.context.basis is none}>
    <p id="basis-question">
      "Does the moisture include the water that’s absorbed inside the stone? The ticket doesn’t say, "
      "so ask the plant if you aren’t sure."
    </p>
    <BasisChoice basis={:total} label="Yes, it’s total moisture"/>
    <BasisChoice basis={:free} label="No, it’s free (surface) moisture"/>
  </fieldset>
}

view BasisChoice(basis: Basis, label: Str) {
  <label>
    <input
      type="radio"
      name="basis"
      aria-describedby="basis-question"
      checked={desk.checked.context.basis == basis}
      on.change={setters.set_basis(basis)}
    />
    {label}
  </label>
}

view MoistureQuestion(line: Line) {
  live basis = desk.checked.basis_of(line)
  live moisture = desk.given.load.moisture_at(line.key, @basis) else ""
  live absorption = desk.given.project.absorptions.get(line.entry.label_key()) else ""
  live lowest = wetness.lowest_moisture(line.entry, desk.given, @basis)
  live asks_moisture = wetness.printed_moisture(line.entry, @lowest) is none

  // An absorption that she typed earlier is always shown, since it's in use.
  live asks_absorption = wetness.printed_absorption(line.entry) is none
    and (@basis == :total or not @absorption.is_empty())

  if not @asks_moisture and not @asks_absorption { return }
  <div class="question" class.open={line.ingredient()?.lacks_moisture() == true}>
    <p>
      "The ticket lacks a usable figure for "
      <b>{line.entry.label}</b>
      ", on line {line.entry.line}."
    </p>
    <div class="fields two">
      if @asks_moisture {
        // This gets the focus when the button goes. The field would bring up a phone's keyboard.
        <div class="moisture" tabindex="-1">
          <NumberField
            label={moisture_label(@basis)}
            full_label="{moisture_label(@basis)} of {line.entry.label}"
            unit="%"
            typed={@moisture}
            problem={problem(@moisture, wetness.read_moisture(@moisture, @lowest) is not none)}
            on.enter={setters.set_moisture(line, value)}
          />
          <OfferButton line={line}/>
        </div>
      }
      if @asks_absorption {
        <NumberField
          label="Absorption"
          full_label="Absorption of {line.entry.label}"
          unit="%"
          typed={@absorption}
          problem={problem(@absorption, wetness.read_absorption(@absorption) is not none)}
          on.enter={setters.set_absorption(line, value)}
        />
      }
    </div>
  </div>
}

view OfferButton(line: Line) {
  live offered = desk.offer_for(line)

  found = @offered else return

  <button
    class="primary"
    title="Moisture of {line.entry.label}"
    on.click={setters.take_offer(line, found)}
  >
    "Use {found.filled().figure}% from {found.name}"
  </button>
}

table moisture_label(basis: Basis?) -> Str {
  some(:total) => "Total moisture"
  some(:free)  => "Free moisture"
  none         => "Moisture"
}

fn problem(typed: Str, is_usable: Bool) -> Text? {
  if is_usable or typed.is_blank() { none } else { "Enter a percentage up to 40, such as 4.5." }
}
