// Reads the numbers on a ticket, with their units and the marks that plants print beside them.
import ./units { Number, Unit }
import ./words { Word }

// `number` is none for a dash that stands for a blank. `first_word` is where it begins in its line.
pub data Figure {
  number: Number?,
  unit: Unit? = none,
  is_percent: Bool = false,
  first_word: Size = 0,
  from: Int = 0,
  to: Int = 0,
}

pub table unit_named(name: Str) -> Unit? {
  "lb" or "lbs" or "pound" or "pounds" or "#" => :pound
  "gal" or "gals" or "gl" or "gallon" or "gallons" => :gallon
  "oz" or "floz" or "ozs" or "ounces"         => :fluid_ounce
  "kg" or "kgs"                               => :kilogram
  "l" or "lt" or "ltr" or "liters" or "litres" or "liter" or "litre" => :liter
  "ml"                                        => :milliliter
  else                                        => none
}

pub fn units_in(text: Str) -> List<Unit> {
  words.letter_runs(text).filter_map(term => unit_named(term))
}

const decoration = ascii_set("*<>!()[].:")
const numerals = ascii_set("0123456789.,")

// Reads "14,080", "4.5" and "4,5". A comma before exactly three digits marks thousands.
pub fn read_number(text: Str) -> Number? {
  if text.strip_prefix("-") is some(rest) { return -(try read_unsigned(rest)) }
  read_unsigned(text.trim_prefix("+"))
}

// Reads a percentage as it's typed, with or without its sign.
pub fn read_percent(text: Str) -> Number? { read_number(text.trim().trim_suffix("%").trim()) }

pub fn opening_number(text: Str) -> Number? { read_unsigned(opening_numerals(text)) }

// Whether a word's point may mark thousands. That of "250.000" can't, since no truck carries so
// much.
pub fn may_mark_thousands(word: Str) -> Bool {
  digits = opening_numerals(word.trim_start_chars(decoration))
  digits.size <= 6 and is_grouped(digits, '.')
}

fn opening_numerals(text: Str) -> Str { text[..text.skip(0, numerals)] }

fn read_unsigned(text: Str) -> Number? {
  if text.skip(0, numerals) < text.size or not has_digit(text) { return none }
  before_point = text.cut('.').0
  plain = if is_grouped(before_point, ',') {
    before_point.replace(",", "") + text[before_point.size..]
  } else if text.has(',') and is_grouped(text.cut(',').0, '.') {
    text.replace(".", "").replace(",", ".")
  } else {
    text.replace(",", ".")
  }

  Number.read(plain)
}

fn is_grouped(digits: Str, mark: Ascii) -> Bool {
  groups = digits.split(mark).list()
  groups.size > 1
    and 1 <= groups[0].size <= 3
    and not groups[0].starts_with("0")
    and groups[1..].all(group => group.size == 3)
}

pub fn has_digit(text: Str) -> Bool { text.bytes.any(byte => byte.is_digit()) }

// How many numbers a text has, readable or not. The digits in "H2O" and "m3" aren't numbers.
pub fn count_in(text: Str) -> Int {
  plain = text.lower_ascii().replace("h2o", "").replace("m3", "").replace("yd3", "")
  var count = 0, is_in_number = false
  for byte in plain.bytes {
    if byte.is_digit() and not is_in_number { count += 1 }
    is_in_number = byte.is_digit() or (is_in_number and numerals.has(byte))
  }

  count
}

// Reads one word, such as "14,080lb", "-0.2%", "18120*" or "--".
fn figure_in(word: Str) -> Figure? {
  // Type 1L is a cement, and not a liter of it.
  if word == "1L" { return none }

  text = word.lower_ascii()
  if text is "-" | "--" | "---" | "–" | "—" | "n/a" | "na" | "?" { return Figure { number: none } }

  bare = text.trim_start_chars(ascii_set("*<>("))
  end = bare.skip(if bare.starts_with("-") or bare.starts_with("+") { 1 } else { 0 }, numerals)
  var figure = Figure { number: some(try read_number(bare[..end].trim_suffix(","))) }
  suffix = bare[end..]
  if suffix.is_empty() or figure.take_suffix(suffix) { figure } else { none }
}

// Returns false if the word can't follow a number. Letters such as "M" and "A" tell how a figure
// was measured, by hand or automatically, and a star marks one that's out of tolerance.
fn Figure.take_suffix(edit self, word: Str) -> Bool {
  text = word.lower_ascii()
  suffix = text.trim_suffix(",").trim_chars(decoration)
  if unit_named(suffix) is some(unit) {
    @unit = unit
  } else if suffix is "%" | "%m" | "%a" {
    @is_percent = true
  } else {
    return suffix is "" | "m" | "a" | "fl" | "ok" | "auto" | "manual"
  }

  true
}

// The unbroken run of figures that a line ends with.
pub fn trailing(line: [Word]) -> List<Figure> {
  var run = List<Figure>()
  for index, word in line {
    if figure_in(word.text) is some(figure) {
      run.push(Figure { ..figure, first_word: index, from: word.from, to: word.to })
    } else if run.size > 0 and run[run.size - 1].take_suffix(word.text) {
      if not word.starts_cell { run[run.size - 1].to = word.to }
    } else {
      run.clear()
    }
  }

  run
}

// Whether a weight or a volume is given anywhere in a line.
pub fn has_amount(line: [Word]) -> Bool { has_amount_in(line, _ => true) }

pub fn has_water_volume(line: [Word]) -> Bool {
  has_amount_in(line, figure => figure.is_water_volume())
}

// Whether it has such a volume that's above zero.
pub fn has_some_water(line: [Word]) -> Bool {
  has_amount_in(line, figure => figure.is_water_volume() and (figure.number else 0) > 0)
}

pub fn Figure.is_water_volume(self) -> Bool { @unit is some(:gallon | :liter) }

fn has_amount_in(line: [Word], is_wanted: fn(Figure) -> Bool) -> Bool {
  for end in 1..=line.size {
    for figure in trailing(line[max(0, end - 2)..end]) {
      if figure.unit is not none and is_wanted(figure) { return true }
    }
  }

  false
}

pub fn is_part_of_figure(word: Str) -> Bool {
  var figure = Figure { number: none }
  figure_in(word) is not none or figure.take_suffix(word)
}
