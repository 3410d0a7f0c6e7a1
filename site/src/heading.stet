// Reads the line that names a ticket's columns.
import ./figures
import ./moisture { Basis }
import ./units { Unit }
import ./vocabulary { is_water }
import ./words { Spacing, Word }

// `design` is the recipe for one yard or one cubic meter, and `target` is for the whole load.
// `water` is headed by just that word or a unit of it. `workings` has the rest of the plant's usual
// figures, which add no water, and an `unknown` column may have anything.
pub type Column =
  | design
  | target
  | actual
  | moisture
  | total_moisture
  | free_moisture
  | absorption
  | variance
  | added_water
  | water
  | workings
  | unknown

pub fn Column.is_percentage(self) -> Bool {
  self is :moisture | :total_moisture | :free_moisture | :absorption
}

// `name_from` is where a percentage's own name begins, if the word before it may head another
// column, as in "% Free Moist" or "Temp Total Moist".
pub data Place { column: Column, from: Int = 0, to: Int = 0, name_from: Int? = none }

// A place as it's first found. Its column is none unless it's one that's read, until
// `unread_column` has named it from all of its words.
data Span { column: Column?, from: Int, to: Int, name_from: Int? = none }

fn Span.is_percentage(self) -> Bool { @column?.is_percentage() == true }

// `places` has only the columns of figures. `unit` is one that's given in the heading itself.
// `leading` has the columns before them, unless the last of those plainly holds the label.
pub data Heading {
  places: List<Place>,
  leading: List<Place> = [],
  unit: Unit? = none,
  is_in_columns: Bool = false,
  spacing: Spacing = :single,
  is_assumed: Bool = false,
}

// This is the guess for a ticket that has no heading, which the inspector has to confirm.
pub fn assumed() -> Heading {
  columns = [Column.target, :actual, :moisture, :absorption]
  Heading { places: columns.map(column => Place { column }), is_assumed: true }
}

pub fn Heading.has(self, column: Column) -> Bool { @places.any(place => place.column == column) }

// Every column that may have a figure. The first of the leading ones holds the label.
pub fn Heading.beyond_label(self) -> List<Column> {
  (@leading[min(1, @leading.size)..] + @places).map(place => place.column)
}

// An absorption column hints at total moisture, but a wrong guess would take the absorbed water
// off twice. So only the heading's own words count.
pub fn Heading.basis(self) -> Basis? {
  if @has(:free_moisture) { :free } else if @has(:total_moisture) { :total } else { none }
}

pub fn Heading.moisture_column(self) -> Column {
  match @basis() {
    some(:free) => :free_moisture
    some(:total) => :total_moisture
    none => :moisture
  }
}

pub fn read(line: [Word]) -> Heading? {
  // A line with a figure in it may be an ingredient's row, whatever its words are.
  if line.any(word => figures.count_in(word.text) > 0) { return none }

  var places = List<Place>(), leading = List<Place>(), is_after_label = false
  for cell in cells_of(line) {
    for span in spans_in(cell) {
      column = span.column else unread_column(terms_at(span, cell))
      place = Place { column, from: span.from, to: span.to, name_from: span.name_from }
      if column is not :water | :workings | :unknown or not places.is_empty() {
        places.push(place)
      } else {
        leading.push(place)
        is_after_label = terms_at(span, cell).any(term => names_label(term))
      }
    }
  }

  var heading = Heading {
    places: places.map(place => Place { ..place, column: column_at(place, places, line) }),
    leading: if is_after_label { [] } else { leading },
    is_in_columns: words.are_in_columns(line),
    spacing: words.spacing_of(line),
  }

  if not heading.has(:target) {
    for edit place in heading.places {
      if place.column == :design { place.column = :target }
    }
  }

  if not heading.has(:target) or not heading.has(:actual) { return none }
  heading.unit = unit_of_weights(line, heading.places)
  heading
}

// Small print can have a heading's words, as in "Batched as required".
pub fn is_sentence(line: Str) -> Bool {
  terms = words.letter_runs(line).filter(term => term != "mix")
  actual = terms.find_where(term => column_named(term) == :actual) else return false
  leads_to_target = any at in actual + 1..terms.size {
    terms[at - 1] is "as" | "to" | "per" | "vs"
      and column_named(terms[at]) is some(:target | :design)
  }

  leads_to_target or terms.any(term => {
    term is "the" | "this" | "is" | "are" | "was" | "were" | "been" | "shall"
  })
}

// The comma of "Target, lb" sets off a unit, and not a cell.
pub fn has_comma_cells(line: Str) -> Bool {
  line.split(',').list()[1..].count(cell => not begins_with_unit(cell)) >= 2
}

fn begins_with_unit(text: Str) -> Bool {
  term = terms_of(text.words().list().first() else "").first() else return false
  is_percent_sign(term) or figures.unit_named(term) is not none
}

// What a column holds, if it isn't one that's read.
fn unread_column(terms: [Text]) -> Column {
  if terms.any(term => vocabulary.heads_added_water(term)) { return :added_water }
  if terms.any(term => names_variance(term)) { return :variance }
  if terms.any(term => vocabulary.is_temperature(term)) { return :workings }

  has_water =
    terms.any(term => is_water(term) or figures.unit_named(term) is some(:gallon | :liter))
  names = terms.filter(term => not is_filler(term) and not is_water(term))
  if names.is_empty() {
    if has_water { return :water }
    return if terms.any(term => is_percent_sign(term)) { :workings } else { :unknown }
  }

  if names.all(term => names_working(term)) or vocabulary.sounds_like_limit(terms.join(" ")) {
    return :workings
  }

  if has_water or names.has("ice") { :added_water } else { :unknown }
}

fn names_variance(term: Str) -> Bool {
  term is "var" | "variance" | "dev" | "deviation" | "diff" | "difference" | "error"
}

fn names_working(term: Str) -> Bool {
  column_named(term) is not none
    or vocabulary.heads_workings(term)
    or term is "free" | "surface" | "surf" | "absorbed" | "total" | "tot" | "net" | "ssd" | "dry"
    or term is "adj" | "adjusted" | "adjustment" | "corr" | "correction"
    or term is "tol" | "tolerance" | "min" | "low" | "high" | "tare" | "zero"
    or term is "sg" | "specific" | "gravity" | "density" | "volume" | "vol" | "yield" | "dosage"
    or term is "bin" | "silo" | "scale" | "code" | "no" | "id" | "time"
}

fn names_label(term: Str) -> Bool {
  term is "material" | "materials" | "ingredient" | "item" | "product" | "description" | "name"
}

fn terms_at(span: Span, cell: [Word]) -> List<Text> {
  cell.filter(word => span.from <= word.from < span.to).map(word => word.text)
}

// "Absorption (gal)" and "Moisture Wt" are amounts of water, and not percentages.
fn column_at(place: Place, places: [Place], line: [Word]) -> Column {
  if not place.column.is_percentage() { return place.column }
  text = text_from(place.from, place, places, line)
  is_weight = not text.has('%') and words.letter_runs(text).any(term => names_amount(term))
  if is_weight or not figures.units_in(text).is_empty() { :workings } else { place.column }
}

// The heading's words from a position up to the column that follows `last`.
fn text_from(from: Int, last: Place, places: [Place], line: [Word]) -> Text {
  end = places.first_where(place => place.from > last.from)?.from else Int.max_value()
  words.joined(line.filter(word => from <= word.from < end))
}

// Splits the line into cells, and each of their words into its runs of letters.
fn cells_of(line: [Word]) -> List<List<Word>> {
  var cells = List<List<Word>>()
  for word in line {
    if word.starts_cell or cells.is_empty() { cells.push([]) }
    for text in terms_of(word.text) { cells[cells.size - 1].push(Word { ..word, text }) }
  }

  cells
}

// A sign can head a column by itself.
fn terms_of(word: Str) -> List<Text> {
  terms = words.letter_runs(word)
  if not terms.is_empty() { return terms }
  if ["+/-", "±", "Δ"].any(sign => word.contains(sign)) { return ["var"] }
  if word.has('%') { ["pct"] } else { [] }
}

// A cell is usually one column, but with single spaces the whole heading is one cell.
fn spans_in(cell: [Word]) -> List<Span> {
  if cell.all(word => has_no_figures(word.text)) { return [] }
  terms = cell.filter(word => not is_filler(word.text))
  whole_cell = Span { column: none, from: cell[0].from, to: cell[cell.size - 1].to }
  if terms is [first, second]
      and not cell.any(word => first.from < word.from < second.from and ends_name(word.text))
      and cell_named(first.text, second.text) is some(name) {
    return [named_from(first.from, Span { ..whole_cell, column: name.column })]
  }

  spans = with_loose_signs(spans_named(terms), cell)
  known = spans.filter(span => span.column is not none)
  if known.any(span => span.column != known[0].column) { return spans }

  // What follows the name of a percentage may be another column, a single space away.
  if spans[..max(spans.size - 1, 0)].any(span => span.is_percentage()) { return spans }
  only = known.first() else return [whole_cell]
  [named_from(only.from, Span { ..whole_cell, column: only.column })]
}

fn named_from(from: Int, span: Span) -> Span {
  is_shared = span.is_percentage() and span.from < from
  if is_shared { Span { ..span, name_from: from } } else { span }
}

// The sign in "Actual % Moist" may be a variance. That in "Var % Moist" or "Moist % Abs" isn't.
fn with_loose_signs(take spans: List<Span>, cell: [Word]) -> List<Span> {
  for at in 1..spans.size {
    (before, span) = (spans[at - 1], spans[at])
    has_sign = cell.any(word => before.to <= word.from < span.from and is_percent_sign(word.text))
    is_variance = terms_at(before, cell).any(term => names_variance(term))
    is_loose = has_sign and not before.is_percentage() and not is_variance
    if is_loose and span.is_percentage() { spans[at].name_from = span.from }
  }

  spans
}

fn is_percent_sign(term: Str) -> Bool { term is "pct" | "percent" }

fn spans_named(terms: [Word]) -> List<Span> {
  var spans = List<Span>(), at = 0
  while at < terms.size {
    term = terms[at]

    // In "Actual Water Added", the water goes with the word after it.
    is_parted = terms.get(at + 1)?.text == "water" and terms.get(at + 2)?.text == "added"
    if not is_parted
        and terms.get(at + 1) is some(next)
        and pair_named(term.text, next.text) is some(name) {
      spans.push(Span { column: name.column, from: term.from, to: next.to })
      at += 2
    } else {
      spans.push(Span { column: column_named(term.text), from: term.from, to: term.to })
      at += 1
    }
  }

  spans
}

// Two words that make one column's name. As in a Span, that column is none unless it's read.
data Pair { column: Column? }

// These pairs are only one column when they fill a cell. Elsewhere they may be two.
fn cell_named(first: Str, second: Str) -> Pair? {
  match (column_named(first), column_named(second)) {
    (some(:actual), some(:moisture)) => Pair { column: :moisture }
    (some(:moisture), none) => Pair { column: pair_named(second, first)?.column }
    (some(:absorption), none) => Pair { column: none }
    else => none
  }
}

fn pair_named(first: Str, second: Str) -> Pair? {
  match (first, column_named(second)) {
    ("total" | "tot", some(:moisture)) => Pair { column: :total_moisture }
    ("free" | "surface" | "surf", some(:moisture)) => Pair { column: :free_moisture }
    ("ssd", some(:target)) => Pair { column: :design }
    ("actual" | "free" | "total" | "moisture", _) if vocabulary.is_paired_water(second) => Pair {
      column: none,
    }
    else => none
  }
}

pub fn begins_column_name(word: Str) -> Bool {
  column_named(word.lower_ascii()) is not none
    or pair_named(word.lower_ascii(), "moisture") is not none
}

// The columns that are read.
table column_named(word: Str) -> Column? {
  "design" or "recipe"                        => :design
  "target" or "tgt" or "required" or "req" or "reqd" => :target
  "actual" or "act" or "batched" or "weighed" => :actual
  "moisture" or "moist" or "mois" or "mst" or "mc" => :moisture
  "absorption" or "absorp" or "absorb" or "abs" => :absorption
  else                                        => none
}

// These words add to a column's name.
fn is_filler(word: Str) -> Bool {
  word is "as" | "content"
    or is_percent_sign(word)
    or names_amount(word)
    or has_no_figures(word)
    or figures.unit_named(word) is not none
}

fn names_amount(word: Str) -> Bool {
  word is "qty" | "quantity" | "wt" | "wgt" | "weight" | "amount"
}

// "Absorp (gal) Var" is two columns.
fn ends_name(word: Str) -> Bool { figures.unit_named(word) is not none }

fn has_no_figures(word: Str) -> Bool { word is "unit" | "units" | "uom" | "status" }

// Finds the "lb" in "Actual (lb)", and not the "gal" in a later "Free water (gal)". "Actual
// (lb/gal)" doesn't say which rows have which.
fn unit_of_weights(line: [Word], places: [Place]) -> Unit? {
  weights = places.filter(place => place.column is :target | :actual)
  named = figures.units_in(text_from(try weights.first()?.from, try weights.last(), places, line))
  if named.all(unit => unit == named[0]) { named.first() } else { none }
}
