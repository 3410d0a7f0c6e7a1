// Tells a ticket's paperwork from its ingredients. It leans toward ingredients: a remark that's
// wrongly questioned costs a tap, and a row that's wrongly passed over could let a wet load
// through.
import ./figures
import ./labels
import ./row { Row }
import ./vocabulary { is_sum }
import ./words { Word }

// Each step below takes a line for one of these, or leaves it to the next.
type Taken = ingredient | remark

// A line is in the table if it's below a heading, or if the ticket has none.
data Clues {
  terms: List<Text>,
  names_ingredient: Bool,
  has_amount: Bool,
  number_count: Int,
  is_in_table: Bool,
}

// `subject` is the words that say what a line is about.
data Topic { subject: Text, is_later_water: Bool, has_water_volume: Bool }

// `found` is the line's figures, if they could be read. The surest signs come first, so that a word
// such as "total" or "truck" can't hide a row, or water that was added.
pub fn may_be_ingredient(line: [Word], found: Row?, is_in_table: Bool) -> Bool {
  text = words.joined(line)
  clues = Clues {
    terms: words.letter_runs(text),
    names_ingredient: labels.names_ingredient(text),
    has_amount: figures.has_amount(line),
    number_count: line.count(word => has_number(word)),
    is_in_table,
  }

  if by_two_weights(line, found, clues) is some(taken) { return taken == :ingredient }
  topic = topic_of(line, text)
  taken = by_later_water(topic, clues)
    else by_subject(line, topic.subject)
    else by_lone_figure(found, topic, clues)
    else by_what_is_left(clues)
  taken == :ingredient
}

// A target and an actual weight make a row, even if they're damaged, unless it's a row of totals.
fn by_two_weights(line: [Word], found: Row?, clues: Clues) -> Taken? {
  if found is some(printed)
      and printed.target is not none
      and (clues.is_in_table or clues.names_ingredient or clues.has_amount) {
    return if is_row_of_totals(printed.label, clues.terms) { :remark } else { :ingredient }
  }

  if has_row_shape(line) { :ingredient } else { none }
}

// Only the words before the first number say what a line is about.
fn topic_of(line: [Word], text: Str) -> Topic {
  opening = line[..line.find_where(word => has_number(word)) else line.size]
  is_later_water = labels.names_later_water(text)
  has_water_volume = figures.has_water_volume(line)
  subject =
    words.joined(if is_later_water or has_water_volume { before_aside(opening) } else { opening })
  Topic { subject, is_later_water, has_water_volume }
}

// Water from the drum or the site is an ingredient if it has a figure. "Max water added on site:
// 12 gal" is only a limit, but a second figure may be what was added.
fn by_later_water(topic: Topic, clues: Clues) -> Taken? {
  if not topic.is_later_water and not (clues.terms.has("added") and clues.has_amount) {
    return none
  }

  is_in_load =
    clues.number_count > 1 or (clues.number_count == 1 and not is_withheld(topic.subject))
  if is_in_load { :ingredient } else { :remark }
}

// A sum, a design, a setting or a ratio is a remark. In "Load total 39124 lb  Water 298 gal", the
// first words are about all that follows. A setting's aren't, so an ingredient can come after one.
fn by_subject(line: [Word], subject: Str) -> Taken? {
  if words.letter_runs(subject).any(term => is_sum(term) or term == "design") { return :remark }
  if has_familiar_amount(line) { return :ingredient }
  if vocabulary.tells_of_setting(subject) or is_ratio(subject) { :remark } else { none }
}

// One figure is enough if its unit, its place or its label could be an ingredient's.
fn by_lone_figure(found: Row?, topic: Topic, clues: Clues) -> Taken? {
  is_ingredient = topic.has_water_volume
    or (clues.has_amount and (clues.names_ingredient or clues.is_in_table))
    or (clues.is_in_table and clues.number_count > 0 and labels.names_ingredient(topic.subject))
    or (found is some(printed) and labels.meaning(printed.label) == plain_water)
  if is_ingredient { :ingredient } else { none }
}

// A word of paperwork now makes a remark. Without one, it takes an amount above the table to be
// asked about, and in the table only a number or an ingredient's bare name.
fn by_what_is_left(clues: Clues) -> Taken {
  if clues.terms.any(term => is_paperwork(term)) { return :remark }
  is_in_doubt = if clues.is_in_table {
    clues.number_count > 0 or (clues.names_ingredient and clues.terms.size <= 3)
  } else {
    clues.has_amount
  }

  if is_in_doubt { :ingredient } else { :remark }
}

const plain_water = labels.Meaning { kind: :water, is_familiar: true }

// What water was for, as in "to adjust slump", or how warm it was, doesn't make it a setting.
fn before_aside(opening: [Word]) -> [Word] {
  for at, word in opening {
    term = words.letter_runs(word.text).first() else continue
    is_to_add = term == "to" and opening.get(at + 1)?.text.lower_ascii().starts_with("add") == true
    is_purpose = term is "to" | "for" and not is_to_add
    if is_purpose or (at > 0 and vocabulary.is_temperature(term)) { return opening[..at] }
  }

  opening
}

// Water that's held in the drum, unlike water that's held back, is in the load.
fn is_withheld(subject: Str) -> Bool {
  held = if labels.meaning(subject).kind == :drum_water { "held" } else { "held in " }
  vocabulary.tells_of_setting(subject.lower_ascii().replace(held, ""))
}

// A row that's too damaged to read still has a row's shape.
pub fn has_row_shape(line: [Word]) -> Bool {
  label = label_before_weights(line) else return false
  has_unit = figures.has_amount(line) or line.any(word => ends_with_unit(word))
  (has_unit or labels.names_ingredient(label))
    and not is_row_of_totals(label, words.letter_runs(label))
}

// The label of a line that goes on with two weights, even if one of them is garbled or blank.
fn label_before_weights(line: [Word]) -> Text? {
  first = try line.find_where(word => may_be_weight(word))
  label = words.joined(line[..first])
  second = weight_end(line, first)
  if label.has(':') or not may_be_weight(try line.get(second)) { return none }

  // "Total water 300 gal 2502 lb" gives one amount in two ways.
  if figures.trailing(line[first..weight_end(line, second)]) is [target, actual]
      and target.number is not none
      and actual.number is not none
      and target.unit != actual.unit {
    return none
  }

  label
}

// This finds the unit of a figure that's garbled, as in "5O lb" or "5Olb".
fn ends_with_unit(word: Word) -> Bool {
  text = word.text.lower_ascii()
  figures.unit_named(text) is not none
    or (has_number(word) and ["lb", "gal", "oz", "kg"].any(unit => text.ends_with(unit)))
}

// Dates, times, ranges and percentages aren't weights.
fn may_be_weight(word: Word) -> Bool {
  digits = word.text.trim_prefix("-")
  digits is "-" | "--"
    or (digits.bytes.first()?.is_digit() == true and digits.find_in(not_in_weights) is none)
}

const not_in_weights = ascii_set("/:-%")

fn weight_end(line: [Word], at: Size) -> Size {
  has_unit = line.get(at + 1) is some(next)
    and not may_be_weight(next)
    and figures.is_part_of_figure(next.text)
  if has_unit { at + 2 } else { at + 1 }
}

// Finds a familiar label and its amount after another fact, as in "W/C 0.42  Hot water 50 gal".
fn has_familiar_amount(line: [Word]) -> Bool {
  var from = 0
  for at, word in line {
    if not has_number(word) { continue }
    if from < at and figures.has_amount(line[at..min(at + 2, line.size)]) {
      label = line[from..at].filter(it => not figures.is_part_of_figure(it.text))
      if labels.is_known_name(words.joined(label)) { return true }
    }

    from = at + 1
  }

  false
}

// A line that can't be read may be a row if it has any figure at all, unless that's plainly part of
// an address, a phone number, a date or a time.
pub fn may_have_weight(text: Str) -> Bool {
  line = words.of(text)
  any at, word in line {
    has_number(word) and not is_in_address(line, at) and not is_phone_or_date(line, at)
  }
}

fn is_in_address(line: [Word], at: Size) -> Bool {
  before = words.letter_runs(line[max(at - 1, 0)].text).last() else ""
  after = words.letter_runs(words.joined(line[at + 1..min(at + 5, line.size)]))
  before is "box" | "suite" | "route" | "highway" | "hwy"
    or after[min(1, after.size)..].any(term => names_street(term))
}

fn names_street(term: Str) -> Bool {
  term is "road" | "rd" | "street" | "st" | "avenue" | "ave" | "drive" | "dr" | "lane" | "ln"
      | "way"
    or term is "boulevard" | "blvd" | "highway" | "hwy" | "parkway" | "pkwy" | "pike" | "court"
      | "place"
}

// These are told by their shapes, in which a 9 stands for any digit.
fn is_phone_or_date(line: [Word], at: Size) -> Bool {
  shape = shape_of(line[at].text)
  shape.contains("999-9999")
    or (shape == "(999)" and shape_of(line.get(at + 1)?.text else "").starts_with("999-9999"))
    or ["9/9/99", "9/99/99", "9-9-99", "9-99-99", "9:99"].any(it => shape.contains(it))
}

fn shape_of(word: Str) -> Text {
  var shape = ""
  for character in word.chars {
    shape.push_char(if character.is_digit() { '9' } else { character })
  }

  shape
}

fn has_number(word: Word) -> Bool {
  figures.has_digit(word.text.upper_ascii().replace("H2O", ""))
}

fn is_ratio(text: Str) -> Bool {
  lower = text.lower_ascii()
  lower.contains("w/c") or lower.contains("water/cem")
}

fn is_row_of_totals(label: Str, terms: [Text]) -> Bool {
  // The GL of "NET GL 3000" names a product, and isn't gallons.
  has_unit = words.letter_runs(label).any(term => figures.unit_named(term) is not none)
  if has_unit and figures.has_digit(label) { return false }

  terms.any(term => is_sum(term)) and terms.all(term => {
    is_sum(term) or term is "load" | "batch" | "weight" or figures.unit_named(term) is not none
  })
}

fn is_paperwork(term: Str) -> Bool {
  term is "ticket" | "truck" | "driver" | "date" | "time" | "customer" | "project" | "job" | "order"
    or term is "plant" | "mix" | "load" | "slump" | "phone" | "tel" | "page" | "revolutions"
      | "revs"
    or term is "batches" | "psi" | "mpa" | "yd" | "yards" | "cy" | "volume" | "arrived" | "signed"
}
