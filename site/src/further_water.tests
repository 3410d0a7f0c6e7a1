// Draws tickets that have a second amount on a line, and follows each to the load's verdict.
import ./answers { Filled }
import ./draw_helpers { pick, project, reviewed }
import ./review { Review }

type Spacing = aligned | right_aligned | single | double | tabs | bars | semicolons

fn Spacing.line(self, cells: [Text]) -> Text {
  filled = cells.filter(cell => not cell.is_empty())
  match self {
    :aligned => cells.map(cell => cell.pad_end(22)).join("")
    :right_aligned => cells[0].pad_end(22) + cells[1..].map(cell => cell.pad_start(22)).join("")
    :single => filled.join(" ")
    :double => filled.join("  ")
    :tabs => cells.join("\t")
    :bars => cells.join(" | ")
    :semicolons => cells.join(";")
  }
}

// Each column has its name, and then its cells for the cement, the sand, the stone and the water.
// The load has 2,490 lb of water, of the 2,700 allowed, which leaves 25 gal.
const sound_columns: List<List<Text>> = [
  ["Material", "CEMENT", "SAND", "STONE", "WATER"],
  ["Target", "6000 lb", "13700 lb", "18200 lb", "248 gal"],
  ["Actual", "6000 lb", "13780 lb", "18090 lb", "250 gal"],
  ["Total moisture", "", "6.0%", "0.5%", ""],
  ["Absorption", "", "1.5%", "1.5%", ""],
]

const sand = 2
const water = 4

const workings: List<List<Text>> = [
  ["Design", "600 lb", "1300 lb", "1800 lb", "31 gal"],
  ["Variance", "0 lb", "80 lb", "-110 lb", "+2 gal"],
  ["Var %", "0.00", "0.58", "-0.60", "0.81"],
  ["Actual Wat", "", "70 gal", "-22 gal", "250 gal"],
  ["Free water", "", "585 lb", "-180 lb", "2085 lb"],
  ["Gallons", "", "70", "-22", "250"],
  ["Temp", "90", "68", "66", "140"],
  ["Job water", "", "", "", "0 gal"],
]

data Table { spacing: Spacing, working: u16?, is_working_last: Bool }

fn Table.columns(self) -> List<List<Text>> {
  var columns = copy sound_columns
  if @working is some(draw) {
    column = workings[Int(draw) % workings.size]
    columns.insert(if column[0] == "Design" { 1 } else if @is_working_last { 5 } else { 3 }, column)
  }

  columns
}

fn Table.text(self, columns: [List<Text>]) -> Text {
  List.filled_by(5, row => @spacing.line(columns.map(column => column[row]))).join("\n")
}

// She fills in any moisture that the layout hides, so that only the water can hold a load back.
fn with_moistures(text: Str) -> Review {
  var given = project()
  given.project.absorptions = Map.of(["sand", "stone"], label => (Text(label), "1.5"))
  for line in reviewed(text, given: given).lines {
    figure = if line.entry.label == "SAND" { "6" } else { "0.5" }
    given.load.moistures[line.key] = Filled { figure }
  }

  reviewed(text, given: given)
}

// The text tells of 30 gal more than the sound load has.
fn expect_counted_or_asked(text: Str) {
  checked = with_moistures(text)
  is_asked = checked.judgment.allowance is none and checked.lines.any(it => it.is_unrecognized())
  expect (text, is_asked or checked.judgment.allowance == :over_by(5)) == (text, true)
}

test "the plant's workings ask nothing, however the table is spaced" (drawn: Table) {
  text = drawn.text(drawn.columns())

  // With single spaces, "Gallons" can't be told from the unit of the column before it.
  if drawn.spacing == :single and text.contains("Gallons") { return }
  expect (text, with_moistures(text).judgment.allowance) == (text, :remaining(25))
}

test "nor does the water's weight in another unit, but a second batch of the same size does" {
  text = Table { spacing: each(:aligned, :single), working: none, is_working_last: false }.text(
    sound_columns
  )
  expect with_moistures(text.replace("250 gal", "250 gal (2085 lb)")).judgment.allowance
    == :remaining(25)
  expect with_moistures(text.replace("250 gal", "250 gal (250 gal)")).judgment.allowance is none
}

const other_names = [
  "Job water", "Wash water", "Add water", "Truck water", "Hot water", "Ice", "Manual", "Hose",
  "Recycled", "Batched B",
]

test "water in any other column is counted or asked about" (drawn: Table, name: u16, at: u8) {
  (row, amount) = each((water, "30 gal"), (water, "250 lb"), (water, "30"), (sand, "30 gal"))
  var column: List<Text> = [pick(other_names, name), "", "", "", ""], columns = drawn.columns()
  column[row] = amount
  columns.insert(1 + Int(at) % columns.size, column)
  expect_counted_or_asked(drawn.text(columns))
}

test "so is water that's written beside a row's weight" (drawn: Table, amount: u16) {
  var columns = drawn.columns()
  actual = columns.find_where(column => column[0] == "Actual") else panic("it has one")
  if each(false, true) {
    columns[actual][sand] += " +30 gal"
  } else {
    columns[actual][water] += pick([" +30 gal", " +30gal", " + 30 gal", " +30", " +250 lb"], amount)
  }

  expect_counted_or_asked(drawn.text(columns))
}

test "even if it's less than the row's variance" {
  drawn = Table { spacing: each(Spacing.all), working: 1, is_working_last: each(false, true) }
  text = drawn.text(drawn.columns()).replace("248 gal", "243 gal").replace("+2 gal", "+7 gal")
  expect with_moistures(text).judgment.allowance == :remaining(25)
  expect with_moistures(text.replace("250 gal", "250 gal +4 gal")).judgment.allowance is none
}

const later_labels = [
  "Water added on site",
  "Water added",
  "Site water",
  "Wash water",
  "Water in truck",
]

const lists: List<List<Text>> = [
  ["20 gal", "10 gal"],
  ["10 gal", "20 gal"],
  ["15 gal", "15 gal"],
  ["15", "15 gal"],
  ["10 gal", "10 gal", "10 gal"],
  ["30 gal", "0 gal"],
]

const joints = ["; ", ";", ", ", " ", "  ", "    ", " +", " | ", "\t", " and ", " / "]

test "so is each amount of a list" (drawn: Table, label: u16, gap: u16, list: u16, joint: u16) {
  amounts = lists[Int(list) % lists.size].join(pick(joints, joint))
  line = "{pick(later_labels, label)}:{pick([" ", "  ", "   ", "\t"], gap)}{amounts}"
  expect_counted_or_asked("{drawn.text(drawn.columns())}\n{line}")
}

test "and of one with no colon, if it isn't set out as the table is" (label: u16, list: u16) {
  amounts = lists[Int(list) % lists.size].join(each("; ", " ", "  ", " +"))
  line = "{pick(later_labels, label)}{each(" ", "  ")}{amounts}"
  drawn = Table { spacing: each(:aligned, :tabs), working: none, is_working_last: false }
  expect_counted_or_asked("{drawn.text(sound_columns)}\n{line}")
}

test "and of a list of ice or plant water" (drawn: Table) {
  line = each("Ice: 125 lb; 125 lb", "Ice 125 lb +125 lb", "Hot water 15 gal; 15 gal")
  expect_counted_or_asked("{drawn.text(drawn.columns())}\n{line}")
}

test "so is an amount in a later statement, unless it's plainly the plant's own" {
  drawn = Table { spacing: :aligned, working: none, is_working_last: false }
  text = "{drawn.text(sound_columns)}\nWater added on site: 20 gal{each("; ", " ", "   ")}"
  expect_counted_or_asked(text + each("Then: 10 gal", "Slump adjust: 10 gal", "Total: 30 gal"))

  own = each("Trim Water: 1 gl", "Adjust Water: 2 gl", "Total water: 300 gal", "Total: 0 gal")
  expect (text + own, with_moistures(text + own).judgment.allowance) == (text + own, :remaining(5))
}

test "a row that's set out as the others are is counted at its actual weight" (spacing: Spacing) {
  row = spacing.line([each("SITE WATER", "WASH WATER", "WATER ADDED"), "15.2 gal", "15 gal"])
  drawn = Table { spacing, working: none, is_working_last: false }
  text = "{drawn.text(sound_columns)}\n{row}"
  expect (text, with_moistures(text).judgment.allowance) == (text, :remaining(10))
}
