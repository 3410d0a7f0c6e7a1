// Finds the figures on a row that aren't its weight, and may be more water or ice. Each one has to
// be shown to be something else, since a figure that's wrongly passed over lets a wet load through.
import ./figures { Figure }
import ./heading { Column, Heading }
import ./ingredient
import ./labels
import ./row { Row }
import ./units { Number, Unit }
import ./vocabulary
import ./words { Word }

// An `amount` is only water if its row is, which may not be known until she says.
pub type Further = water | amount

// What a row is supposed to be, in asking whether a figure on it is one of the plant's workings.
type RowOf = anything | water

// A figure other than the actual weight. Its column is none if the layout doesn't show which it is.
data Spare { figure: Figure, column: Column?, is_added_on: Bool }

// `printed` is what was read from the line. A labeled row names each of its figures.
pub fn on(line: [Word], columns: Heading, printed: Row, is_labeled: Bool) -> Further? {
  spares = spares_on(line, columns, is_labeled)

  // A figure that's plainly water is asked about on any row, unless it's a working even for sand.
  of_water = spares.filter(spare => is_water(spare, columns))
  if of_water.any(spare => not is_working(spare, columns, printed, :anything)) { return :water }

  // Any other figure only matters if the row is water or ice, where fewer can be workings.
  is_listed = not is_labeled and is_list(line, columns, printed)
  has_more = spares.any(spare => {
    if spare.column is some(:design | :target) { return is_listed }
    not is_working(spare, columns, printed, :water)
  })

  if has_more { :amount } else { none }
}

fn spares_on(line: [Word], columns: Heading, is_labeled: Bool) -> List<Spare> {
  cells = row.cells_of(line, columns) else panic("its row was read")
  actual = cells.first_where(((column, _)) => column == :actual)?.1
  label_size = row.label_size(line, columns)
  figures.trailing(line).filter_map(figure => {
    if figure == actual or figure.is_percent or (figure.number else 0) <= 0 { return none }

    // The 2 of "WATER 2" is part of its name, unless a column could have it.
    is_attached = not is_labeled and not line[figure.first_word].starts_cell
    if figure.first_word < label_size and is_attached and not has_open_column(columns) {
      return none
    }

    // A figure that's written against a weight may only reach into the next column by chance.
    column = cells.first_where(((_, placed)) => placed == figure)?.0
    is_added_on = is_attached and has_plus(figure, line)
    is_astray = is_added_on or (is_attached and words.are_in_columns(line))
    is_weight = column is some(:design | :target)
    Spare { figure, column: if is_astray and not is_weight { none } else { column }, is_added_on }
  })
}

fn has_plus(figure: Figure, line: [Word]) -> Bool { line[figure.first_word].text.has('+') }

// Whether any column may have water that no row's weight includes.
fn has_open_column(columns: Heading) -> Bool {
  columns.beyond_label().any(column => column is :added_water | :unknown)
}

// Whether it could be water or ice on any row, even one of sand.
fn is_water(spare: Spare, columns: Heading) -> Bool {
  spare.column == :added_water
    or spare.figure.is_water_volume()
    or (spare.column is none and spare.figure.unit is not none and columns.has(:added_water))
}

fn is_working(spare: Spare, columns: Heading, printed: Row, row_of: RowOf) -> Bool {
  figure = spare.figure
  if spare.column is some(column) {
    return column == :workings
      or (column == :variance and figure.unit is none)
      or suits(column, figure, printed, row_of)
  }

  if columns.has(:variance) and is_variance(figure, printed) { return true }
  if spare.is_added_on or has_open_column(columns) { return false }
  is_converted(figure, printed) or columns.beyond_label().any(column => {
    column is :workings | :water and suits(column, figure, printed, row_of)
  })
}

// Whether a figure is what the plant would put in this column. On a row of sand or stone, that
// includes the water that it carries.
fn suits(column: Column, figure: Figure, printed: Row, row_of: RowOf) -> Bool {
  match column {
    :design | :target => true
    :variance => is_variance(figure, printed)
    :workings => row_of == :anything or figure.unit is none or restates(figure, printed)
    :water => row_of == :anything or restates(figure, printed)
    :actual => is_converted(figure, printed)
    :moisture | :total_moisture | :free_moisture | :absorption =>
      row_of == :anything or (figure.unit is none and figure.number == 100)
    :added_water | :unknown => false
  }
}

// The plant may have rounded it by one, and with no unit it may be a percentage.
fn is_variance(figure: Figure, printed: Row) -> Bool {
  target = printed.target else return false
  miss = (printed.actual - target).abs()
  unit = unit_of(printed, figure)
  number = figure.number else 0
  is_amount = (mass(number, figure.unit else unit) - mass(miss, unit)).abs() <= mass(1, unit)
  is_percent = figure.unit is none
    and (i128(number.units) * target.units - i128(miss.units) * units.whole).abs()
      <= i128(target.units) * 1000
  is_amount or is_percent
}

// Whether it's the row's actual weight again.
fn restates(figure: Figure, printed: Row) -> Bool {
  is_actual_in(figure.unit else unit_of(printed, figure), figure, printed)
    or is_converted(figure, printed)
}

// Whether it's that weight in another unit, which may be gallons if it names none.
fn is_converted(figure: Figure, printed: Row) -> Bool {
  unit = figure.unit else :gallon
  unit != unit_of(printed, figure) and is_actual_in(unit, figure, printed)
}

// Plants round such a figure, so it only has to be within 1%.
fn is_actual_in(unit: Unit, figure: Figure, printed: Row) -> Bool {
  actual = mass(printed.actual, unit_of(printed, figure))
  (mass(figure.number else 0, unit) - actual).abs() * 100 <= actual
}

fn unit_of(printed: Row, figure: Figure) -> Unit { printed.unit else figure.unit else :pound }

fn mass(number: Number, unit: Unit) -> i128 { i128(number.units) * unit.milligrams }

// Whether a statement that follows added water on its line may tell of more, as "Total: 30 gal"
// does, though it would be a remark by itself.
pub fn is_in_remark(statement: [Word]) -> Bool {
  not vocabulary.is_plants_own(words.joined(statement)) and figures.has_some_water(statement)
}

// Whether what was read as a target and an actual weight may be two amounts, as in "Site water:
// 20 gal; 10 gal". Only the way that the line is set out can tell.
fn is_list(line: [Word], columns: Heading, printed: Row) -> Bool {
  cells = row.cells_of(line, columns) else panic("its row was read")
  weights = cells.filter(((column, _)) => column is :target | :actual)
  if weights.any(((_, figure)) => has_plus(figure, line)) { return true }

  is_later = labels.names_later_water(printed.label)
    or words.letter_runs(printed.label).any(term => vocabulary.is_adding(term))
  has_colon = line.any(word => word.text.has(':'))
  if is_later and has_colon { return true }

  spacing = words.spacing_of(line)
  is_in_label_cell = spacing == :separated and not line[weights[0].1.first_word].starts_cell
  if not (is_later or has_colon or is_in_label_cell) { return false }

  is_in_line = weights.all(((column, figure)) => {
    columns.places.any(place => place.column == column and row.is_under(figure, place))
  })

  if is_in_line and row.is_aligned(line, columns) { return false }
  is_spaced_alike =
    columns.is_assumed or (spacing is :single | :double and spacing == columns.spacing)
  is_near = printed.target is some(target) and ingredient.is_within(target, printed.actual, 10)
  not (is_near and (is_in_line or is_spaced_alike))
}
