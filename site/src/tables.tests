// Prints a drawn load in a drawn layout, and compares what the page counts with what was printed.
import ./answers { Answers }
import ./draw_helpers { pick, reviewed }
import ./ingredient { Ingredient, Kind }
import ./moisture { Moisture }
import ./units { Amount, Unit }

type Column = design | target | actual | variance | moisture | absorption

table heading_of(column: Column) -> Str {
  :design     => "Design"
  :target     => "Target"
  :actual     => "Actual"
  :variance   => "Var"
  :moisture   => "Total Moist"
  :absorption => "Absorption"
}

// Text that's copied from a PDF has single spaces. A long label pushes a ragged row's figures
// along.
type Spacing =
  | aligned
  | right_aligned
  | ragged
  | single
  | double
  | tabs
  | bars
  | semicolons
  | commas

data Layout {
  order: [u8; 6],
  has_design: Bool,
  has_variance: Bool,
  spacing: Spacing,
  shows_percent: Bool,
  shows_dashes: Bool,
  is_metric: Bool,
  has_bare_solids: Bool,
}

fn Layout.columns(self) -> List<Column> {
  Column.all
    .filter(column => (column != :design or @has_design) and (column != :variance or @has_variance))
    .sorted_by(column => @order[Int(column)])
}

data Draw { label: u16, size: u8, miss: u8, moisture: u8?, absorption: u8? }

data Printed {
  label: Text,
  kind: Kind,
  unit: Unit,
  target: Int,
  actual: Int,
  moisture: Int?,
  absorption: Int?,
}

const materials: List<(Kind, Int, List<Text>)> = [
  (:cement, 4000, ["CEMENT", "Type I Cement", "Portland Cement Type II"]),
  (:supplement, 900, ["FLY ASH", "Slag 120"]),
  (:sand, 13_000, ["SAND", "Sand 2", "Washed Concrete Sand"]),
  (:stone, 18_000, ["STONE", "STONE 57", "20 mm Gravel"]),
  (:water, 200, ["WATER", "Chilled Plant Water"]),
  (:admixture, 30, ["AIR", "WATER REDUCING AGENT", "HRWR 64"]),
]

fn printed_rows(draws: [Draw; 6], is_metric: Bool) -> List<Printed> {
  List.filled_by(6, at => {
    ((kind, least, labels), draw) = (materials[at], draws[at])
    (us, metric): (Unit, Unit) = match kind {
      :water => (:gallon, :liter)
      :admixture => (:fluid_ounce, :milliliter)
      else => (:pound, :kilogram)
    }

    target = least + Int(draw.size)
    Printed {
      label: labels[Int(draw.label) % labels.size],
      kind,
      unit: if is_metric { metric } else { us },
      target,
      actual: target + 1 + Int(draw.miss) % 9,
      moisture: if kind.is_aggregate() { draw.moisture.map(it => 30 + Int(it) % 50) } else { none },
      absorption: if kind.is_aggregate() { draw.absorption.map(it => Int(it) % 30) } else { none },
    }
  })
}

fn Layout.cell(self, row: Printed, column: Column) -> Text {
  unit = if @has_bare_solids and not row.unit.is_volume { "" } else { " {row.unit.symbol}" }
  match column {
    :design => "{row.target / 10}{unit}"
    :target => "{row.target}{unit}"
    :actual => "{row.actual}{unit}"
    :variance => @percent(3)
    :moisture => @percent(row.moisture)
    :absorption => @percent(row.absorption)
  }
}

fn Layout.percent(self, tenths: Int?) -> Text {
  count = tenths else return if @shows_dashes { "--" } else { "" }
  "{count / 10}.{count % 10}{if @shows_percent { "%" } else { "" }}"
}

fn Layout.line(self, label: Text, cells: [Text]) -> Text {
  all = [label] + cells
  match @spacing {
    :aligned => label.pad_end(26) + cells.map(cell => cell.pad_end(13)).join("")
    :right_aligned => label.pad_end(26) + cells.map(cell => cell.pad_start(13)).join("")
    :ragged => "{label}  ".pad_end(10) + cells.map(cell => cell.pad_end(13)).join("")
    :single => all.filter(cell => not cell.is_empty()).join(" ")
    :double => all.filter(cell => not cell.is_empty()).join("  ")
    :tabs => all.join("\t")
    :bars => all.join(" | ")
    :semicolons => all.join(";")
    :commas => all.join(",")
  }
}

// A column that isn't one of the page's, with the same figure on every row.
data Stranger { heading: Text, figure: Text, at: Size }

fn Layout.ticket(self, rows: [Printed], stranger: Stranger? = none) -> Text {
  var headings: List<Text> = @columns().map(column => Text(heading_of(column)))
  if stranger is some(extra) { headings.insert(extra.at, extra.heading) }
  body = rows.map(row => {
    var cells: List<Text> = @columns().map(column => @cell(row, column))
    if stranger is some(extra) { cells.insert(extra.at, extra.figure) }
    @line(row.label, cells)
  })

  "{@line("Material", headings)}\n{body.join("\n")}"
}

fn Printed.ingredient(self, id: Size) -> Ingredient {
  moisture: Moisture? = if (@moisture, @absorption) is (some(total), some(absorbed)) {
    :total(units.Number.units(total * 100), units.Number.units(absorbed * 100))
  } else {
    none
  }

  Ingredient {
    id,
    label: @label,
    kind: @kind,
    unit: @unit,
    actual: Amount(@actual),
    target: Amount(@target),
    moisture,
  }
}

test "a table whose cells can be told apart is counted as printed, in any order of columns" (
  layout: Layout,
  draws: [Draw; 6],
) {
  if layout.spacing is :ragged | :single | :double and not layout.shows_dashes { return }
  rows = printed_rows(draws, layout.is_metric)
  text = layout.ticket(rows)
  items = reviewed(text, given: Answers {}).items
  for at, row in rows {
    expect (text, items.first_where(item => item.id == at + 1)) == (text, row.ingredient(at + 1))
  }
}

test "where blank cells can't be placed, no wrong figure is counted or offered" (
  layout: Layout,
  draws: [Draw; 6],
) {
  loose = Layout { ..layout, spacing: each(Spacing.ragged, :single, :double), shows_dashes: false }
  rows = printed_rows(draws, layout.is_metric)
  expect_nothing_wrong(loose.ticket(rows), rows)
}

test "nor is one where a column of bin numbers comes first, if the cells line up" (
  layout: Layout,
  draws: [Draw; 6],
) {
  if layout.spacing is :ragged | :single | :double { return }
  rows = printed_rows(draws, layout.is_metric)
  bins = Stranger { heading: "Bin", figure: "3", at: 0 }
  expect_nothing_wrong(layout.ticket(rows, stranger: bins), rows)
}

const strange_headings = [
  "SG", "Temp", "+/-", "±", "Δ", "%", "Pct", "Gallons", "Absorp (gal)", "Moist (lb)", "Abs Wt",
]

test "no figure of any other column is used as a moisture or an absorption" (
  layout: Layout,
  draws: [Draw; 6],
  name: u16,
  at: u8,
) {
  heading = pick(strange_headings, name)

  // With single spaces, these can't be told from the "%" of "% Moist" or the unit of "Actual lb".
  if layout.spacing == :single and heading is "%" | "Pct" | "Gallons" { return }

  stranger = Stranger {
    heading,
    figure: each("9.65", "9"),
    at: Int(at) % (layout.columns().size + 1),
  }

  rows = printed_rows(draws, layout.is_metric)
  text = layout.ticket(rows, stranger: stranger)
  lines = reviewed(text, given: Answers {}).lines
  for index, row in rows {
    found = lines[index + 1].entry.row else continue
    is_right =
      is_blank_or(found.moisture, row.moisture) and is_blank_or(found.absorption, row.absorption)
    misread = if is_right { "" } else { "{row.label} in {text}" }
    expect misread == ""
  }
}

fn is_blank_or(read: units.Number?, tenths: Int?) -> Bool {
  read is none or read?.units == tenths.map(it => it * 100)
}

fn expect_nothing_wrong(text: Str, rows: [Printed]) {
  checked = reviewed(text, given: Answers {})
  for at, row in rows {
    line = checked.lines[at + 1]
    expect line.status != :set_aside
    found = line.entry.row else continue
    wanted = row.ingredient(at + 1)
    expect (text, found.actual, found.unit else wanted.unit, found.target else wanted.target)
      == (text, wanted.actual, wanted.unit, wanted.target)
    expect (text, line.ingredient()?.moisture else wanted.moisture) == (text, wanted.moisture)
  }
}

test "two rows on one line are asked about, and offer no figure to count" (
  layout: Layout,
  draws: [Draw; 6],
  others: [Draw; 6],
  at: u8,
) {
  first = printed_rows(draws, layout.is_metric)[Int(at) % 6]
  second = printed_rows(others, layout.is_metric)[Int(at) / 6 % 6]
  lines = layout.ticket([first, second]).lines()
  text = "{lines[0]}\n{layout.line(lines[1], [lines[2]])}"
  line = reviewed(text, given: Answers {}).lines[1]
  expect (text, line.is_unrecognized(), line.entry.row?.actual) == (text, true, none)
}
