// The owner's rule for lines that tell of added water or ice, which are never taken for remarks.
// It looks for a few words, so that nothing else on a line can hide them. README.md has it in full.
import ./figures
import ./labels
import ./vocabulary { is_adding, is_total, is_water }
import ./words { Word }

fn meets_rule(line: [Word]) -> Bool {
  text = words.joined(line)
  figures.count_in(text) > 0
    and (says_added_water(text) or gives_ice(line))
    and not is_plain_limit(text)
}

// Which of a line's statements are to be counted or asked about. The line may have the rule's words
// in one statement and its figure in another.
pub fn held_among(statements: [List<Word>]) -> List<Bool> {
  line_meets_rule = meets_rule(statements.flat_map(it => it))
  is_met_by_one = statements.any(statement => meets_rule(statement))
  statements.map(statement => {
    text = words.joined(statement)
    is_excused = is_met_by_one and (is_plain_limit(text) or figures.count_in(text) == 0)
    meets_rule(statement) or (line_meets_rule and has_key_word(statement) and not is_excused)
  })
}

fn has_key_word(line: [Word]) -> Bool {
  words.letter_runs(words.joined(line)).any(term => is_adding(term)) or gives_ice(line)
}

// A plain limit, a blank to be filled in or a warning, which has the rule's words but asks nothing.
pub fn is_harmless(statement: [Word]) -> Bool {
  text = words.joined(statement)
  if not has_words(text) { return false }
  if figures.count_in(text) > 0 { return is_plain_limit(text) }
  is_unfilled = text.cut_last(':').1 is some(rest) and has_only_figure_words(words.of(rest))
  is_unfilled or text.contains(blank) or text.contains("...") or words.letter_runs(text).has("no")
}

// The words that would say what the next line's figures are, once this line has been read. They
// reach past blank lines and ruled lines, and down a column of figures.
pub fn caption_after(line: [Word], earlier: Text?) -> Text? {
  text = words.joined(line)
  if has_only_figure_words(line) { return earlier }
  names_water = has_words(text) or labels.names_later_water(text)
  if names_water and figures.count_in(text) == 0 { text } else { none }
}

pub fn holds_only_figures(line: [Word]) -> Bool {
  has_only_figure_words(line) and figures.count_in(words.joined(line)) > 0
}

fn has_only_figure_words(line: [Word]) -> Bool {
  line.all(word => {
    figures.is_part_of_figure(word.text) or words.letter_runs(word.text).all(term => {
      figures.is_part_of_figure(term) or is_length(term) or term is "f" | "c" | "am" | "pm"
    })
  })
}

pub fn is_length(term: Str) -> Bool { term is "in" | "inch" | "inches" | "mm" | "cm" }

pub fn has_words(text: Str) -> Bool { says_added_water(text) or words.letter_runs(text).has("ice") }

fn says_added_water(text: Str) -> Bool {
  terms = words.letter_runs(text)
  terms.any(term => is_adding(term)) and terms.any(term => {
    is_water(term) or figures.unit_named(term) is some(:gallon | :liter)
  })
}

pub fn is_key_term(term: Str) -> Bool { is_adding(term) or term == "ice" }

// Any figure on a line that names ice may be its amount, unless it's plain that it isn't.
fn gives_ice(line: [Word]) -> Bool {
  if not words.letter_runs(words.joined(line)).has("ice") { return false }
  has_amount = figures.has_amount(line)
  phrases(line).any(terms => {
    at = terms.find("ice") else return false
    next = terms.get(at + 1) else ""
    is_summed = terms[..at].any(term => is_total(term)) or (terms is ["ice", _] and is_total(next))
    is_other_thing =
      vocabulary.is_temperature(next) or next is "rink" | "arena" | "house" | "road" | "street"
    not is_summed and (not is_other_thing or has_amount)
  })
}

// The terms of each phrase, so that "Total 39124 lb Ice 250 lb" isn't taken for a total of ice.
fn phrases(line: [Word]) -> List<List<Text>> {
  var found: List<List<Text>> = [[]]
  for word in line {
    has_figure = figures.count_in(word.text) > 0
    if word.starts_cell or has_figure { found.push([]) }
    found[found.size - 1].append(words.letter_runs(word.text))
    if has_figure or word.text.has(':') { found.push([]) }
  }

  found
}

pub const blank = "__"

// In "Max water: ____ Extra water: 30 gal" the limit is blank, and the figure isn't its own.
fn is_plain_limit(text: Str) -> Bool {
  after_blank = text.cut_text(blank).1 else ""
  text.lower_ascii().trim_start_chars(ascii_set("*([- ")).starts_with("max")
    and vocabulary.is_maximum(words.letter_runs(text)[0])
    and figures.count_in(text) == 1
    and not (has_words(after_blank) and figures.count_in(after_blank) == 1)
}
