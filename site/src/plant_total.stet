// Finds the totals of water that a plant states, as in "Total water: 300 gal".
import ./figures
import ./labels
import ./units { Number, System, Unit }
import ./vocabulary
import ./words { Word }

pub data Total { number: Number, unit: Unit? }

// A bare figure is in gallons or liters, so that a wrong guess can only ask too much. But no truck
// holds 1,000 gallons.
pub fn Total.unit_in(self, system: System) -> Unit {
  @unit else if @number < 1000 { system.water_unit() } else { system.weight_unit() }
}

pub fn all_in(line: [Word]) -> List<Total> {
  pieces = pieces_of(line)
  var found = List<Total>()
  for at in 0..pieces.size {
    if stated_at(pieces, at) is some(stated) { found.push(stated.total) }
  }

  found
}

// The rest of the line, if it has totals that can't be a row's own figures. Those of "Recyc actual
// water 50 gal" could, and so could a lone "Actual 50 gal", whose label may be on the line above.
pub fn rest_of(line: [Word]) -> List<Word>? {
  pieces = pieces_of(line)
  is_design = terms_at(pieces, 0) == ["design"]
  var rest = List<Word>(), at = 0
  while at < pieces.size {
    if stated_at(pieces, at) is some(stated)
        and (stated.names_water or is_design)
        and (rest.is_empty() or rest.any(word => figures.has_digit(word.text))) {
      at = stated.end
    } else {
      rest.push(pieces[at])
      at += 1
    }
  }

  if rest.size == pieces.size or labels.names_later_water(words.joined(line)) { return none }
  rest
}

pub fn has_actual_amount(line: [Word]) -> Bool {
  pieces = pieces_of(line)
  for at in 0..pieces.size {
    if terms_at(pieces, at) == ["actual"] and amount_at(pieces, at) is not none { return true }
  }

  false
}

// Parts a name from a figure that touches it, as in "water:360" or "water....360". A time stays
// whole.
fn pieces_of(line: [Word]) -> List<Word> {
  line.flat_map(word => {
    if word.text[0].is_digit() { return [word] }
    parts = words.of(word.text.replace(":", ": ").replace("=", " = ").replace("..", " .. "))
    parts.map(part => Word { ..part, starts_cell: word.starts_cell and part.from == 0 })
  })
}

// `end` is the position after its last piece.
data Stated { total: Total, names_water: Bool, end: Int }

fn stated_at(pieces: [Word], start: Int) -> Stated? {
  stated = try amount_at(pieces, start)
  is_design =
    start > 0 and not pieces[start].starts_cell and terms_at(pieces, start - 1) == ["design"]
  if is_design { return none }

  is_volume = stated.total.unit is some(:gallon | :liter)
  if stated.names_water or (is_volume and terms_at(pieces, start) == ["actual"]) {
    stated
  } else {
    none
  }
}

// The amount after "Total" or "Actual", which may not be of water.
fn amount_at(pieces: [Word], start: Int) -> Stated? {
  [first] = terms_at(pieces, start) else return none
  if first is not "total" | "actual" { return none }

  // Only the word for water, a unit and punctuation can come before the figure.
  var at = start + 1, names_water = false, named_unit: Unit? = none
  while figures.count_in(try pieces.get(at)?.text) == 0 {
    for term in terms_at(pieces, at) {
      if vocabulary.is_water(term) {
        names_water = true
      } else {
        named_unit = some(try figures.unit_named(term))
      }
    }

    at += 1
  }

  figure = pieces[at].text.trim_start_chars(ascii_set("*<>([~+-")).trim_end_chars(ascii_set(".,"))
  if figure.has('%') or pieces.get(at + 1)?.text == "%" { return none }
  number = try figures.opening_number(figure)
  is_unit_apart = unit_at(pieces, at) is none
    and unit_at(pieces, at + 1) is not none
    and figures.count_in(pieces[at + 1].text) == 0
  last = if is_unit_apart { at + 1 } else { at }
  unit = unit_at(pieces, last) else named_unit

  // "1.200 L" may be twelve hundred, and is taken at its larger reading.
  total = Total {
    number: if figures.may_mark_thousands(figure) { number * 1000 } else { number },
    unit,
  }

  Stated { total, names_water, end: last + 1 }
}

fn terms_at(pieces: [Word], at: Int) -> List<Text> {
  words.letter_runs(pieces.get(at)?.text else "")
}

fn unit_at(pieces: [Word], at: Int) -> Unit? {
  figures.unit_named(try terms_at(pieces, at).first())
}
