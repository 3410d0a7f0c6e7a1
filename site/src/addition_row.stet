// Decides whether the figure that was read from a line of added water or ice is its amount. Such a
// line is often a sentence and not a row of the table, so its last figure could be anything.
import ./additions
import ./figures
import ./labeled_row
import ./row { Row }
import ./units { Unit }
import ./vocabulary
import ./words { Word }

// Returns none if the amount is in doubt, so that there's nothing that could be counted.
pub fn confirmed(found: Row, statement: [Word]) -> Row? {
  text = words.joined(statement)
  if vocabulary.sounds_like_limit(text) { return none }

  // In "Water: target 250 gal, actual 250 gal, added 30 gal", the row has lost the addition.
  after_label = words.letter_runs(text)[words.letter_runs(found.label).size..]
  if after_label.any(term => additions.is_key_term(term)) { return none }

  if not is_clear(found, statement) { return none }

  named = unit_in(found.label)
  if figures.has_amount(statement) {
    return if named is none or named == found.unit { found } else { none }
  }

  // The heading's unit is for the table's rows. A bare 30 below them could be pounds or gallons.
  Row { ..found, unit: if named is none and found.target is not none { found.unit } else { named } }
}

// Whether no other figure on the line could be the amount, or a part of it.
pub fn is_clear(found: Row, statement: [Word]) -> Bool {
  if found.target is none { has_one_amount(found, statement) } else { is_row(found, statement) }
}

fn has_one_amount(found: Row, statement: [Word]) -> Bool {
  figures.trailing(statement).count(figure => figure.number is not none) == 1
    and not has_rival_figure(found.label)
    and not statement.any(word => word.text.has('<') or word.text.has('>'))
}

// Whether two figures really are a target and an actual weight, unlike "Water added: 30 gal 4.0".
fn is_row(found: Row, statement: [Word]) -> Bool {
  if labeled_row.as_table(statement) is not none { return not has_rival_figure(found.label) }

  // "10 gal, 20 gal" is a list.
  run = figures.trailing(statement)
  after_label = statement[(run.first()?.first_word else 0)..statement.size - 1]
  if after_label.any(word => word.text.ends_with(",")) { return false }

  with_units = run.filter(figure => figure.unit is not none)
  if with_units is [only] and only.number == found.target and found.target != found.actual {
    return false
  }

  if statement[1..].find_where(word => word.starts_cell) is some(at)
      and statement[at + 1..].all(word => figures.is_part_of_figure(word.text)) {
    return true
  }

  // With single spaces, "Ice (lb) 30 4.0" is only told from a row by how far apart its figures are.
  found.actual.units * 2 >= (found.target?.units else 0)
    and not statement.any(word => word.text.has(':') or word.text.has('='))
    and not has_rival_figure(found.label)
}

// A figure or a blank after "added" could be the real amount, unless it's a slump or a time.
fn has_rival_figure(label: Str) -> Bool {
  line = words.of(label)
  key = line.find_where(word => words.letter_runs(word.text).any(it => additions.is_key_term(it)))
  for at in (key else 0)..line.size {
    text = line[at].text
    if text.contains(additions.blank) { return true }
    if figures.count_in(text) == 0 { continue }

    next_term = words.letter_runs(words.joined(line[at..min(at + 2, line.size)])).first() else ""
    is_time = text[0].is_digit() and text.has(':')
    if not is_time and not text.has('"') and not additions.is_length(next_term) { return true }
  }

  false
}

// The one unit that a label names, as in "Gallons added on job". A lone "L" is too often a grade.
fn unit_in(label: Str) -> Unit? {
  named = words.letter_runs(label.lower_ascii().replace("(l)", " liter "))
    .filter(term => term != "l")
    .filter_map(term => figures.unit_named(term))
  if named.all(unit => unit == named[0]) { named.first() } else { none }
}
