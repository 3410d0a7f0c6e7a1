fn settled(rows: Str, given: Answers = Answers {}, basis: Basis? = :total) -> List<Line> {
  entries = ticket.read("Material  Target  Actual  Moist  Abs\n{rows}").entries[1..].map(it => it)
  settle(entries, given, context_of(entries, given, basis))
}

fn counted(line: Line) -> Ingredient { line.ingredient() else panic("that line isn't counted") }

test "each kind of trouble is asked about" {
  expect settled("XJ-9  5 lb  5 lb")[0].status == :unrecognized(:unfamiliar(none))
  expect settled("ACME CEMENT  5  5")[0].status == :unrecognized(:unfamiliar(:cement))
  expect settled("SLAG  900  900  3  2")[0].status == :unrecognized(:unfamiliar(none))
  expect settled("SAND  9OO  9OO")[0].status == :unrecognized(:unreadable)
  expect settled("WATER  200 gal")[0].status == :unrecognized(:one_figure(:water))
  expect settled("WATER  200  200")[0].status == :unrecognized(:no_unit(:water))
  expect settled("CEMENT  20 gal  20 gal")[0].status == :unrecognized(:wrong_unit(:cement))
  expect settled("CEMENT  500 lb")[0].status == :unrecognized(:no_target(:cement))
}

test "a repeated row is counted once until the inspector says that it's a second batch" {
  rows = "CEMENT  500  500\nCEMENT  500  500"
  var given = Answers {}
  expect settled(rows)[1].status == :unrecognized(:repeats(2, :cement))

  choose(edit given, settled(rows)[1], :leave_out)
  expect settled(rows, given: given).map(line => line.status == :set_aside) == [false, true]
  choose(edit given, settled(rows)[1], :count_as(:cement))
  expect settled(rows, given: given).map(line => counted(line).id) == [0, 1]
}

test "an unfamiliar label is remembered, and leaving out a familiar one isn't" {
  var given = Answers {}
  first_truck = settled("FA  100  100\nSAND  1  1")
  choose(edit given, first_truck[0], :count_as(:supplement))
  choose(edit given, first_truck[1], :leave_out)
  expect settled("fa  200  201\nSAND  2  2", given: given).map(line => counted(line).kind)
    == [:supplement, :sand]
}

test "leaving out the plant's address is remembered, and leaving out a row with weights isn't" {
  rows = "12 Quarry Road\nRECYCLED WATER  0 gal  0 gal"
  var given = Answers {}
  for line in settled(rows) { choose(edit given, line, :leave_out) }
  given.load = answers.Load {}
  expect settled(rows, given: given).map(line => line.status)
    == [:set_aside, :unrecognized(:unfamiliar(:water))]
}

test "added water is asked about even if it was saved as boilerplate" {
  line = "Gallons added on job: 30 (driver)"
  var given = Answers {}
  given.project.boilerplate.push(line)
  expect settled(line, given: given)[0].is_unrecognized()
}

test "a table's own rows of ice or added water are counted at their actual weights" {
  line = each(
    "ICE  250 lb  248 lb",
    "ICE 250 lb 248 lb",
    "ICE 2   250 lb   248 lb",
    "Ice:  250 lb  248 lb",
    "Ice: target 250 lb, actual 248 lb",
    "WATER ADDED  250 lb  248 lb",
  )
  item = counted(settled(line)[0])
  expect item.target == 250 and item.actual == 248 and item.unit == :pound
}

test "a statement of site water is counted beside a limit that's plainly another statement" {
  line = each(
    "Water added on site: 5 gal   Max: 12 gal",
    "Max water added: 12 gal Water added on site: 5 gal",
    "Max water: ____ gal Water added on site: 5 gal",
  )
  expect settled(line).filter_map(it => it.ingredient()?.actual) == [5]
  expect not settled(line).any(it => it.is_unrecognized())
}

expect settled("Temp 72 F   Litres added: 30 4.0")[0].status == :unrecognized(:unclear_amount)

test "a limit isn't counted when its word stands in a cell of its own" {
  line = each(
    "Water added on site: 12 gal   (max)   Time: 10:42",
    "Water added on site: 12 gal   (max) W/C: 0.42",
    "Note: Max   Water added: 12 gal",
  )
  expect settled(line)[0].status == :unrecognized(:unclear_amount)
}

test "solids with no unit follow the rest of the ticket" {
  expect counted(settled("CEMENT  500  500\nWATER  200 L  200 L")[0]).unit == :kilogram
  expect counted(settled("CEMENT  500  500\nWATER  20 gal  20 gal")[0]).unit == :pound
}

test "total moisture needs an absorption, and free moisture doesn't" {
  sand = "SAND  900  900  4.5  --"
  expect counted(settled(sand)[0]).moisture is none
  expect counted(settled(sand, basis: :free)[0]).moisture == :free(4.5, none)
  expect counted(settled("SAND  900  900  4.5  1", basis: none)[0]).moisture is none
}

test "a typed moisture fills in for a misprint, on that row alone" {
  misprinted = "SAND  900  900  45  1"
  var given = Answers {}
  expect counted(settled(misprinted)[0]).moisture is none

  given.load.moistures[settled(misprinted)[0].key] = answers.Filled { figure: " 4,5 %" }
  expect counted(settled(misprinted, given: given)[0]).moisture == :total(4.5, 1)
  expect counted(settled("SAND  900  901  --  1", given: given)[0]).moisture is none
}
