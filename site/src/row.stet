// Fits a line's figures to the heading's columns. Where that would take a guess, the figure is left
// out or the row isn't read, since either one stops a pass and a wrong figure might not.
import ./figures { Figure }
import ./heading { Column, Heading, Place }
import ./labels
import ./units { Amount, Number, Unit }
import ./words { Word }

// A line with one figure, such as "Water in truck: 5 gal", has no target.
pub data Row {
  label: Text,
  actual: Amount,
  target: Amount? = none,
  unit: Unit? = none,
  moisture: Number? = none,
  absorption: Number? = none,
}

pub type Cells = List<(Column, Figure)>

// What a line is called, whether or not its figures can be read.
pub fn label_of(line: [Word], heading: Heading) -> Text {
  words.joined(line[..label_size(line, heading)]).trim_end_chars(ascii_set(":=,- "))
}

// How many words its label has.
pub fn label_size(line: [Word], heading: Heading) -> Size {
  figures_of(line, heading).first()?.first_word else line.size
}

// The figures that could be given a column.
pub fn cells_of(line: [Word], heading: Heading) -> Cells? {
  fit(figures_of(line, heading), line, heading)
}

pub fn is_aligned(line: [Word], heading: Heading) -> Bool {
  stands_under_heading(line, figures_of(line, heading), heading)
}

pub fn read(line: [Word], heading: Heading) -> Row? {
  found = figures_of(line, heading)

  // In "Water: 5 gal + 3 gal", the first amount would be lost in the label.
  before = line[..try found.first()?.first_word]
  if figures.has_amount(before) or holds_another_row(before) { return none }

  cells = try fit(found, line, heading)
  actual = try cells.first_where(((column, _)) => column == :actual)?.1
  target = cells.last_where(((column, _)) => column == :target)?.1 else Figure { number: none }
  if actual.is_percent or target.is_percent { return none }
  if actual.unit is not none and target.unit is not none and actual.unit != target.unit {
    return none
  }

  // In "Slag 120 1088 1093", only its size shows that the 120 may be no weight at all.
  if (may_end_label(found, line, heading) or may_be_leading(found, line, heading))
      and (is_dwarfed(target, found) or is_dwarfed(actual, found)) {
    return none
  }

  label = label_of(line, heading)

  // "1.050" may be a thousand and fifty, of anything that's batched by the ton.
  if figures.may_mark_thousands(line[actual.first_word].text)
      and (labels.meaning(label).kind?.group is some(:cement | :aggregate | :water)
        or (percent_in(cells, heading.moisture_column()) else 0) != 0) {
    return none
  }

  sure_cells = beyond_doubt(cells, found, line, heading)

  Row {
    label,
    actual: try Amount.of(try actual.number),
    target: if target.number is some(number) { try Amount.of(number) } else { none },
    unit: actual.unit else target.unit else unit_in(label) else unit_from(heading, label, target),
    moisture: percent_in(sure_cells, heading.moisture_column()),
    absorption: percent_in(sure_cells, :absorption),
  }
}

// If the heading may hide a column, any figure may have moved along by one. So only those that
// stand under their columns' own names are kept.
fn beyond_doubt(cells: Cells, found: [Figure], line: [Word], heading: Heading) -> Cells {
  if heading.places.all(place => place.name_from is none) { return cells }
  if not stands_under_heading(line, found, heading) { return [] }
  cells.filter(((column, figure)) => heading.places.any(place => {
    name = Place { ..place, from: place.name_from else place.from }
    place.column == column and is_under(figure, name)
  }))
}

// In "HOT WATER 200 200 COLD WATER", a label and two weights come before the last label, which may
// touch them. The figures of "Gravel 10 20 mm" are sizes.
fn holds_another_row(label: [Word]) -> Bool {
  var from = 0
  for at, word in label {
    if figures.is_part_of_figure(word.text) { continue }
    least: Number = if words.letter_runs(word.text).first() == "mm" { 100 } else { 10 }
    numbers = figures.trailing(label[from..at]).map(figure => figure.number)
      + [figures.opening_number(word.text)]
    if from > 0 and numbers.count(number => (number else 0) >= least) >= 2 { return true }
    from = at + 1
  }

  false
}

// Some plants end the label with the unit, as in "Water (gal)". A lone "L" is too often a grade.
fn unit_in(label: Str) -> Unit? {
  last = try label.replace("(", " (").words().list().last().map(word => word.lower_ascii())
  if last is "l" | "#" { return none }
  figures.unit_named(last.trim_chars(ascii_set("()[].")))
}

// The heading's unit is for the table's rows, and a bare 30 below them could be pounds or gallons.
// Nor is it for a row whose label may name another. The L of "Type 1L" is no unit.
fn unit_from(heading: Heading, label: Str, target: Figure) -> Unit? {
  named = figures.units_in(label.replace("1L", ""))
  is_for_row = target.number is not none and named.all(unit => unit == heading.unit)
  if is_for_row { heading.unit } else { none }
}

fn percent_in(cells: Cells, wanted: Column) -> Number? {
  (_, figure) = try cells.first_where(((column, _)) => column == wanted)
  if figure.unit is none { figure.number } else { none }
}

// The figures that end a line, without a number that belongs to its label, as in "STONE 57".
fn figures_of(line: [Word], heading: Heading) -> List<Figure> {
  var found = figures.trailing(line)
  while found.size > 1 and begins_with_label(found, line, heading) { found.remove(0) }
  found
}

fn begins_with_label(found: [Figure], line: [Word], heading: Heading) -> Bool {
  first = found[0]
  word = line[first.first_word]
  is_in_label_cell = words.are_in_columns(line) and not word.starts_cell
  if first.number is none {
    is_spare = found.size == 2 or found.size > heading.places.size
    return is_in_label_cell or (word.text == "-" and is_spare)
  }

  is_bare = word.text.parse_digits(10) is not none and first.unit is none and not first.is_percent
  if not is_bare or found.size < 3 { return false }
  if is_first_cell(first, line, heading) { return false }
  if found.size > heading.places.size { return is_in_label_cell or word.text.size <= 3 }
  if is_in_label_cell { return not is_under(first, heading.places[0]) }

  (found.size == heading.places.size and may_fill_blank(found, heading.places[0].column))
    or (found[1].unit is not none and found[2].unit is not none)
    or is_size_before_weights(found, heading)
}

// The 2 of "Sand 2" could make up for a blank cell, and move another figure into the moisture's
// place. It could pass for a percentage, but is too small to be an aggregate's design weight.
fn may_fill_blank(found: [Figure], first_column: Column) -> Bool {
  match first_column {
    :target | :actual => false
    :design => {
      largest = found.filter_map(figure => figure.number).max() else 0
      largest >= 500 and i128(found[0].number?.units else 0) * 20 < largest.units
    }
    else => true
  }
}

// A number in a cell of its own, to the left of the first column, may be a bin's.
fn is_first_cell(figure: Figure, line: [Word], heading: Heading) -> Bool {
  line[figure.first_word].starts_cell and is_under(figure, heading.places[0])
}

fn may_end_label(found: [Figure], line: [Word], heading: Heading) -> Bool {
  word = line[found[0].first_word]
  found.size > 2
    and not is_first_cell(found[0], line, heading)
    and found[0].unit is none
    and word.text.parse_digits(10) is not none
}

// The first figure may be in a column that comes before the known ones, such as a specific gravity,
// unless the label has a cell for each of those.
fn may_be_leading(found: [Figure], line: [Word], heading: Heading) -> Bool {
  label_cells = line[..found[0].first_word].count(word => word.starts_cell)
  found.size > 2 and max(label_cells, 1) < heading.leading.size
}

fn is_dwarfed(weight: Figure, found: [Figure]) -> Bool {
  number = weight.number else return false
  found.any(other => not other.is_percent and number.units < (other.number?.units else 0) / 2)
}

// With single spaces and no units, the 57 of "STONE 57 18000 18100" is told by how small it is.
fn is_size_before_weights(found: [Figure], heading: Heading) -> Bool {
  (some(size), some(first), some(second)) =
    (found[0].number, found[1].number, found[2].number) else return false
  heading.places[..2].all(place => place.column is :target | :actual)
    and size < 100
    and min(first, second) >= 500
}

// A label that reaches under the next column has pushed its figures along. If cells are only ever
// two spaces apart, a figure stands under a heading only by chance.
fn stands_under_heading(line: [Word], found: [Figure], heading: Heading) -> Bool {
  label_end = line[..found[0].first_word].last()?.to else 0
  first_cell_end = line[line[1..].find_where(word => word.starts_cell) else 0].to
  heading.is_in_columns
    and words.are_in_columns(line)
    and words.spacing_of(line) is :padded | :separated
    and label_end <= heading.places[0].from
    and first_cell_end <= (heading.leading.get(1) else heading.places[0]).from
}

fn fit(found: [Figure], line: [Word], heading: Heading) -> Cells? {
  columns = heading.places.map(place => place.column)
  if found.size == 1 { return in_order([Column.actual], found) }
  if found.is_empty() or found.size > columns.size { return none }

  is_in_line = stands_under_heading(line, found, heading)

  // Two figures under one heading show that it names two columns. A percentage's long name may just
  // overhang them.
  is_crowded = is_in_line and heading.places.any(place => {
    not place.column.is_percentage() and found.count(figure => is_under(figure, place)) > 1
  })

  // A leading column's figure shows if it's taken for a weight, but could pass for anything else.
  is_in_doubt = may_be_leading(found, line, heading)
  if not is_crowded and (not is_in_doubt or columns[0] is :target | :actual) {
    if found.size == columns.size {
      cells = in_order(columns, found)
      return if is_in_doubt and not suits_units(cells, found) { none } else { cells }
    }

    if is_in_line and by_position(found, heading) is some(cells) and suits_units(cells, found) {
      return cells
    }
  }

  cells = try weights_only(found, columns)
  if suits_units(cells, found) { cells } else { none }
}

// Units give a bad fit away. A percentage has none and is small, and if the row prints them, the
// weights do.
fn suits_units(cells: Cells, found: [Figure]) -> Bool {
  prints_units = found.count(figure => figure.unit is not none) >= 2
  cells.all(((column, figure)) => match column {
    :moisture | :total_moisture | :free_moisture | :absorption =>
      figure.unit is none and (figure.number else 0) <= 100
    :target | :actual => figure.unit is not none or figure.number is none or not prints_units
    :design | :variance | :added_water | :water | :workings | :unknown => true
  })
}

fn in_order(columns: [Column], found: [Figure]) -> Cells {
  List.filled_by(columns.size, at => (columns[at], found[at]))
}

// Each figure has to stand under a heading of its own, and one of them has to be the actual weight.
fn by_position(found: [Figure], heading: Heading) -> Cells? {
  var cells: Cells = [], next = 0
  for figure in found {
    at = try heading.places.find_where(place => is_under(figure, place))
    if at < next or heading.places.count(place => is_under(figure, place)) > 1 { return none }
    cells.push((heading.places[at].column, figure))
    next = at + 1
  }

  if cells.any(((column, _)) => column == :actual) { cells } else { none }
}

pub fn is_under(figure: Figure, place: Place) -> Bool {
  figure.from < place.to and place.from < figure.to
}

// Some cells are blank, and there's no telling which. The weights can still be found if they're
// the first columns or the last, but a lone percentage could be a variance or an absorption.
fn weights_only(found: [Figure], columns: [Column]) -> Cells? {
  weights = columns.filter(column => column is :design | :target | :actual)
  amounts = found.filter(figure => not figure.is_percent)
  wanted = weights.filter(column => column != :design or amounts.size > 2)

  if amounts.size < wanted.size { return none }
  if columns[..weights.size] == weights { return in_order(wanted, found) }
  if columns[columns.size - weights.size..] == weights {
    return in_order(wanted, found[found.size - wanted.size..])
  }

  if amounts.size == wanted.size { in_order(wanted, amounts) } else { none }
}
