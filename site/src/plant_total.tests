// Follows a plant's own total of water to the verdict. The rows come to 299.56 gal.
import ./draw_helpers { gaps, other_facts, pick, project, reviewed_with }
import ./review { Review }

test "a load whose own total is well above its rows gets no allowance" {
  expect reviewed_with("Total water: 360 gal", 8).judgment.allowance is none
}

// Each # is an amount.
const wordings: List<Str> = [
  "Total water: #",
  "TOTAL WATER|#",
  "Total H2O = #",
  "Total water:#",
  "Total wtr ..... #",
  "Actual water: #",
  "Actual Wat|#",
  "Total water - #.",
  "Design Water: 310 gl|Actual Water: #",
]

const volume_wordings: List<Str> = [
  "Design 310.0 gl|Actual #",
  "Design 310.0 gl|Actual: #|To Add: 12.0 gl",
]

// A unit, and the highest whole number of it that's no more than 3% above the rows.
const volumes: List<(Text, Int)> = [(" gal", 308), ("gl", 308), (" L", 1167), (" litres", 1167)]
const weights: List<(Text, Int)> = [(" lb", 2573), ("kg", 1167)]

data DrawnTotal { wording: u16, unit: u16, gap: u16, before: u16?, after: u16?, place: u16 }

// `excess` is how far the total is above the highest that asks nothing.
fn DrawnTotal.text(self, excess: Int) -> Text {
  all_units = volumes + weights
  (unit, highest) = all_units[Int(@unit) % all_units.size]
  is_volume = Int(@unit) % all_units.size < volumes.size
  var text = pick(if is_volume { wordings + volume_wordings } else { wordings }, @wording)
  facts = other_facts.filter(fact => fact != "Design")
  if @before is some(draw) and not text.starts_with("Design") {
    text = "{pick(facts.filter(fact => fact.bytes.any(it => it.is_digit())), draw)}|{text}"
  }

  // Behind another fact, one with an amount is asked about, with a total or without one.
  endings = facts.filter(fact => @before is none or not figures.has_amount(words.of(fact)))
  if @after is some(draw) { text += "|{pick(endings, draw)}" }
  text.replace("#", "{(highest + excess).with_commas()}{unit}").replace("|", pick(gaps, @gap))
}

fn has_plain_sums(checked: Review) -> Bool {
  checked.judgment.account.water == reviewed_with("", 0).judgment.account.water
    and not checked.lines.any(line => line.is_unrecognized())
    and checked.lines.all(line => line.entry.totals.is_empty() or line.entry.row is none)
}

test "a total asks exactly when it's over 3% above the rows, and is never offered as a row" (
  drawn: DrawnTotal,
  distance: u8,
  is_higher: Bool,
) {
  text = drawn.text(if is_higher { 1 + Int(distance) } else { -Int(distance) })
  checked = reviewed_with(text, drawn.place)
  expect (text, checked.judgment.allowance is none) == (text, is_higher)
  expect (text, has_plain_sums(checked)) == (text, true)
}

test "the water that she types doesn't make up the difference" (drawn: DrawnTotal, typed: u8) {
  var given = project()
  (given.load.in_drum, given.load.on_site) = ("{typed}", "10")
  expect reviewed_with(drawn.text(1), drawn.place, given: given).judgment.allowance is none
}

test "design figures, trims, ratios and other totals ask nothing, however high" (place: u16) {
  text = each(
    "Design water: 360 gal",
    "Design total water: 360 gal",
    "Trim water: 360 gal",
    "Actual W/C 0.52",
    "Total water/cement 520",
    "Load Total: 39,124 lb   Actual 39,124 lb",
    "Total water to add: 360 gal",
  )
  expect (text, reviewed_with(text, place).judgment.allowance) == (text, :remaining(24))
}

fn totals_in(text: Str) -> List<Total> { all_in(words.of(text)) }

test "a total's unit can come before it, and its point can mark thousands" {
  expect totals_in("Total water (lb): 360") == [Total { number: 360, unit: :pound }]
  expect totals_in("Total water 1.200 L") == [Total { number: 1200, unit: :liter }]
  expect totals_in("Total water 290 lb/yd") == [Total { number: 290, unit: :pound }]
  expect totals_in("Total water 360 3002lb") == [Total { number: 360, unit: none }]
  expect totals_in("Total water 360 %") == [] and totals_in("Actual 360") == []
}

test "a total with no unit is in gallons, unless that's more than a truck holds" {
  (figure, is_higher) = each(("308", false), ("309", true), ("2,573", false), ("2,574", true))
  expect (reviewed_with("Total water: {figure}", 8).judgment.allowance is none) == is_higher
}

test "a total of any size is compared" {
  text = each("Total water: 999,999 gal", "Total water: 9223372036854775 gal")
  expect reviewed_with(text, 8).judgment.doubts == [:higher_total(9)]
}

test "water that only looks like a total is still asked about" {
  text = each(
    "Actual water: 30 gal   Hot water 50 gal",
    "Actual water: 30 gal on site",
    "Actual water  30 gal  30 gal",
    "Recyc actual water 30 gal",
    "Actual 30 gal",
    "Target 30 gal   Actual 30 gal",
  )
  expect (text, reviewed_with(text, 8).judgment.doubts) == (text, [:unrecognized_rows(1)])
}
