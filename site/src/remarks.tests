// Draws ingredients' rows and a ticket's paperwork, puts each anywhere in a ticket, and follows it
// to the load's verdict.
import ./answers
import ./draw_helpers { gaps, other_facts, pick, project, reviewed_with }
import ./lines
import ./wording

const familiar_labels = [
  "HOT WATER", "Chilled water", "RETARDER", "Slag", "SILICA FUME", "Pea Gravel", "Fibers", "HRWR",
]

const cryptic_labels = ["XJ-9", "FA", "CA-67", "MB AE", "GL3000", "Recyc"]

// Each of these is a word by which a remark is known.
const misleading_words = [
  "MIX", "PLANT", "JOB", "LOAD", "TRIM", "NET", "MAX", "DESIGN", "TEMP", "HELD", "ADJUST", "TOTAL",
]

// A row's cells after its label, whole or as a poor scan leaves them. The ~ is the unit.
const weights = [
  "50~|49~",
  "1,050~|1,049.5~",
  "50~|49~*|-2.0%",
  "5O~|49~",
  "50~|4g~",
  "1,O5O~|1,04S~",
  "50~|--",
  "--|49~",
  "50~|-49~",
  "50~|49~|hand dosed",
  "50~|49~|Temp 140",
  "50~|49~|Total 99",
]

const row_units = [" lb", "lb", " gal", " kg", " L", " oz", ""]

data DrawnRow {
  label: u16,
  is_familiar: Bool,
  word: u16?,
  is_word_first: Bool,
  cells: u16,
  unit: u16,
  gap: u16,
}

fn DrawnRow.text(self) -> Text {
  var name = if @is_familiar { pick(familiar_labels, @label) } else { pick(cryptic_labels, @label) }
  if @word is some(draw) {
    extra = pick(misleading_words, draw)
    name = if @is_word_first { "{extra} {name}" } else { "{name} {extra}" }
  }

  cells = pick(weights, @cells).replace("~", pick(row_units, @unit))
  "{name}|{cells}".replace("|", pick(gaps, @gap))
}

fn is_passed_over(text: Str, place: u16) -> Bool {
  checked = reviewed_with(text, place)
  is_counted = checked.items.size == reviewed_with("", 0).items.size + 1
  not is_counted and not checked.lines.any(line => line.is_unrecognized())
}

test "a row with an ingredient's name is counted or asked about, however it's worded or damaged" (
  drawn: DrawnRow,
  place: u16,
) {
  text = DrawnRow { ..drawn, is_familiar: true }.text()
  expect not is_passed_over(text, place)
}

test "so is a row with a cryptic label and a unit" (drawn: DrawnRow, place: u16) {
  unit = drawn.unit % u16(row_units.size - 1)
  text = DrawnRow { ..drawn, is_familiar: false, unit }.text()
  expect not is_passed_over(text, place)
}

test "so is a cryptic row with no unit, below the heading" (drawn: DrawnRow, place: u16) {
  text = DrawnRow { ..drawn, is_familiar: false, word: none, unit: u16(row_units.size - 1) }.text()
  expect not is_passed_over(text, 2 + place % 7)
}

const lone_amounts = [
  "Hot water 50 gal",
  "WATER: 50 L",
  "Retarder 30 oz",
  "Fibers: 15 lb",
  "Sand 900kg",
  "Water in truck: 5 gal",
  "Wash water held in drum: 5 gal",
]

test "one amount of an ingredient isn't hidden by the facts beside it" (
  amount: u16,
  before: u16?,
  after: u16?,
  gap: u16,
  place: u16,
) {
  // What follows "Design" or "Total" is the plant's own figure, and is among the paperwork below.
  leads = other_facts.filter(fact => fact != "Design" and not fact.contains("Total"))
  var text = pick(lone_amounts, amount)
  if before is some(draw) { text = pick(leads, draw) + pick(gaps, gap) + text }
  if after is some(draw) { text += pick(gaps, gap) + pick(other_facts, draw) }
  expect not is_passed_over(text, place)
}

// Each # is a drawn number.
const paperwork = [
  "Ticket #|Truck #",
  "Date 1/8/27|Time 10:42",
  "Phone 555-0#",
  "Mix #AE|# psi|10.00 yd",
  "Slump: #.0 in|Temp # F",
  "Load Total: # lb|Design W/C 0.#",
  "Total|# lb|# lb",
  "Total water: # gal|# lb",
  "Totals: Cement # lb|Water # gal",
  "Load Total: # lb|Water: # gal",
  "Design 0.#|Water # gal",
  "Mix # 28 day|Air 6%",
  "Design Water: # gl|Actual Water: # gl",
  "Water to add: # gal",
  "Trim Water: -#.0 gl / CYD",
  "Water held back: # gal",
  "Water/Cement 0.#",
  "Max water added on site: # gal",
]

test "paperwork, totals and limits change nothing, and only a higher total of water asks" (
  first: u16,
  number: u16,
  gap: u16,
  place: u16,
) {
  text = pick(paperwork, first).replace("#", "{number}").replace("|", pick(gaps, gap))
  checked = reviewed_with(text, place)
  if number > 308 and (text.starts_with("Total water") or text.contains("Actual Water")) {
    expect (text, checked.judgment.doubts) == (text, [:higher_total(Int(place) % 9 + 1)])
  } else {
    expect (text, checked.judgment.allowance) == (text, :remaining(24))
  }

  expect checked.judgment.account.water == reviewed_with("", 0).judgment.account.water
}

test "these were once taken for remarks, and let a wet load pass" {
  text = each(
    "TRIM WATER  5O gal  49 gal",
    "NET WATER  50 gal  49 gal  hand dosed",
    "XJ-9  1,O5O lb  1,04S lb",
    "GL3000 NET  50 oz  49 oz",
    "W/C 0.42   Hot water 50 gal",
    "Wash water held in drum: 30 gal",
  )
  expect reviewed_with(text, each(u16(0), 8)).judgment.allowance is none
}

test "so were these, which don't say that their water was added" {
  text = each(
    "Site water to adjust slump: 30 gal",
    "Hot water for temp control 50 gal",
    "Wash water held: 30 gal",
    "Topped up at job 30 gal",
    "HOT WATER 50",
    "Water in truck (gal)\n30",
  )
  expect reviewed_with(text, each(u16(0), 8)).judgment.allowance is none
}

const waters = ["Water", "Hot water", "Site water", "Wash water", "Water in truck", "Temper H2O"]
const deeds = ["Topped up", "Driver put in", "Add'l", "Retempered", "Truck 7 hosed in"]

// Each has a word by which a remark is known.
const purposes = [
  "",
  " at job",
  " to adjust slump",
  " to reach design slump",
  " for temp control",
  " (temp 140)",
  " for max workability",
  " to trim the mix",
  " for total load",
]

test "an amount of water is counted or asked about, whoever put it in and whatever for" (
  what: u16,
  purpose: u16,
  amount: u16,
  gap: u16,
  place: u16,
) {
  subject = pick(each(waters[..], deeds[..]), what) + pick(purposes, purpose)
  text = subject + pick(gaps, gap) + pick(["30 gal", "30gl", "110 L"], amount)
  expect (text, is_passed_over(text, place)) == (text, false)
}

test "so is one with no unit, and drum or site water that's on the line below its name" (
  what: u16,
  place: u16,
) {
  text = each(
    "{pick(waters, what)}{each(" ", ": ")}30",
    "{pick(waters[2..], what)}{each("", ":", " (gal)", "   Slump")}\n{each("30", "30   4.0")}",
  )
  expect (text, is_passed_over(text, place)) == (text, false)
}

test "the verdict mentions a row that she has left out, however it's worded or damaged" (
  drawn: DrawnRow,
  place: u16,
) {
  text = DrawnRow { ..drawn, is_familiar: true }.text()
  var given = project()
  for line in reviewed_with(text, place).lines {
    if line.is_unrecognized() { lines.choose(edit given, line, :leave_out) }
  }

  mentions =
    wording.findings(reviewed_with(text, place, given: given)).count(it => it.contains("left out"))
  expect (text, mentions) == (text, min(given.load.choices.size, 1))
}

// Each has a figure that could be a weight, and no unit.
const scrawls = [
  "250|250 MAN", "250 MAN", "25O|25O", "l50|l50", "250/250", "250-250", "???|250 by hand", "=250*x",
]

test "whatever row she leaves out, its verdict says so and the next truck asks again" (
  drawn: DrawnRow,
  scrawl: u16?,
  place: u16,
) {
  text = if scrawl is some(draw) {
    "{pick(cryptic_labels, drawn.label)}|{pick(scrawls, draw)}".replace("|", pick(gaps, drawn.gap))
  } else {
    drawn.text()
  }

  line = reviewed_with(text, place).lines.first_where(it => it.is_unrecognized()) else return
  var given = project()
  lines.choose(edit given, line, :leave_out)
  expect (text, wording.rows_left_out(reviewed_with(text, place, given: given))) == (text, 1)

  given.load = answers.Load {}
  expect (text, reviewed_with(text, place, given: given).judgment.allowance) == (text, none)
}

test "an address, a phone number or a date is only asked about once, and is no row" {
  text = each(
    "12 Quarry Road",
    "Acme Concrete, 1200 N. Quarry Rd., Springfield",
    "PO Box 12, Springfield",
    "Call 555-0100 for orders",
    "Call (217) 555-0100 today",
    "Printed 1/8/27 at 10:42 by Sam",
  )
  var given = project()
  lines.choose(edit given, reviewed_with(text, 8).lines[8], :leave_out)
  given.load = answers.Load {}
  expect (text, wording.findings(reviewed_with(text, 8, given: given)))
    == (text, ["Up to 24 gal more water may be added."])
}
