// Follows a ticket that doesn't print every row's unit to the units that its rows are counted in.
import ./draw_helpers { reviewed }
import ./units { Unit }

// At 0.45 these leave room for 173.1 gal.
const bare_solids = "CEMENT  6000  6000\nSAND  13700  13780  7.0\nSTONE  18200  18090  2.0"

fn under(weights_unit: Str, rows: Str) -> Text {
  "Material  Target {weights_unit}  Actual {weights_unit}  Free Moist\n{bare_solids}\n{rows}"
}

test "gallons of water aren't counted as the heading's pounds" {
  expect reviewed(under("(lb)", "WATER(gal)  200  200")).judgment.allowance == :over_by(27)
  text = each(
    under("(lb/gal)", "WATER  200  200"),
    under("(lb)", "WATER  1400  1400\nWater in truck: 30"),
  )
  expect reviewed(text).judgment.allowance is none
}

// The ~ is the unit.
const unit_tellings = [
  "WATER  200 ~  200 ~",
  "WATER  200  200~",
  "WATER (~)  200  200",
  "WATER(~)  200  200",
  "WATER [~]  200  200",
  "Water, ~.  200  200",
  "WATER/~  200  200",
  "WATER  ~  200  200",
  "~  WATER  200  200",
  "Water (~) cold  200  200",
  "Water in truck (~): 30",
]

// This is none if the last row is asked about.
fn last_unit(text: Str) -> Unit? {
  line = reviewed(text).lines.last() else panic("it has rows")
  expect line.status != :set_aside
  line.ingredient()?.unit
}

test "water is counted in the unit that its own line names, or else is asked about" {
  (unit, weights_unit) = (each(Unit.all), each("", "(lb)", "kg", "(lb/gal)", "(kg or L)"))
  text = under(weights_unit, each(unit_tellings).replace("~", unit.symbol))
  expect (text, last_unit(text) else unit) == (text, unit)
}

test "water that names no unit takes the heading's only in the table, and if there's just one" {
  (first, second) = (each(Unit.all), each(Unit.all))
  weights_unit = "({first.symbol}{each("/", " or ")}{second.symbol})"
  only: Unit? = if first == second { first } else { none }
  expect last_unit(under(weights_unit, "WATER  200  200")) == only
  expect last_unit(under(weights_unit, each("Water in truck: 30", "Site water  30"))) is none
}

// In pounds the load is 27 gal over.
test "one row in the other system doesn't turn the cement's pounds into kilograms" {
  stray = each("FIBER  5 kg  5 kg", "AIR  1300 mL  1300 mL")
  text = "Material  Target  Actual  Free Moist\n{stray}\n{bare_solids}\nWATER  200 gal  200 gal"
  expect reviewed(text).judgment.allowance is none
}
