// Tells a ticket's paperwork from its ingredients. It leans toward ingredients: a remark that's
// wrongly questioned costs a tap, and a row that's wrongly passed over could let a wet load
// through.
import ./figures
import ./labels
import ./row { Row }
import ./words { Word }

// `found` is the line's figures, if they could be read. A line is in the table if it's below a
// heading, or if the ticket has none.
pub fn may_be_ingredient(line: [Word], found: Row?, is_in_table: Bool) -> Bool {
  text = words.joined(line)
  terms = words.letter_runs(text)
  names_ingredient = labels.names_ingredient(text)
  has_amount = figures.has_amount(line)
  numbers = line.count(word => has_number(word))

  if found?.target is not none and (is_in_table or names_ingredient or has_amount) {
    return not is_row_of_totals(terms)
  }

  // Only the words before the first number say what a line is about.
  subject = words.joined(line[..line.find_where(word => has_number(word)) else line.size])
  if labels.names_later_water(text) or (terms.has("added") and has_amount) {
    // "Max water added on site: 12 gal" is only a limit, but a second figure may be what was added.
    return numbers > 1 or (numbers == 1 and not is_setting(subject))
  }

  if is_setting(subject)
      or is_ratio(subject)
      or words.letter_runs(subject).any(term => is_sum(term)) {
    return false
  }

  if has_amount and (names_ingredient or is_in_table) { return true }
  if is_in_table and numbers > 0 and labels.names_ingredient(subject) { return true }
  if terms.any(term => is_paperwork(term)) { return false }
  if not is_in_table { return has_amount }
  numbers > 0 or (names_ingredient and terms.size <= 3)
}

fn has_number(word: Word) -> Bool {
  figures.has_digit(word.text.upper_ascii().replace("H2O", ""))
}

fn is_ratio(text: Str) -> Bool {
  lower = text.lower_ascii()
  lower.contains("w/c") or lower.contains("water/cem")
}

// A total repeats what the rows have already said.
fn is_sum(term: Str) -> Bool { term is "total" | "totals" | "gross" | "tare" | "net" }

fn is_row_of_totals(terms: [Text]) -> Bool {
  terms.any(term => is_sum(term)) and terms.all(term => {
    is_sum(term) or term is "load" | "batch" | "weight" or figures.unit_named(term) is not none
  })
}

// These tell of a limit or a plant's setting, and not of anything that went into the truck.
fn is_setting(subject: Str) -> Bool {
  subject.lower_ascii().contains("to add") or words.letter_runs(subject).any(term => {
    term is "max" | "maximum" | "allowed" | "allowable" | "permitted" | "withheld" | "held"
      or term is "design" | "trim" | "adjust" | "ratio" | "temp" | "temperature"
  })
}

fn is_paperwork(term: Str) -> Bool {
  term is "ticket" | "truck" | "driver" | "date" | "time" | "customer" | "project" | "job" | "order"
    or term is "plant" | "mix" | "load" | "slump" | "phone" | "tel" | "page" | "revolutions"
      | "revs"
    or term is "batches" | "psi" | "mpa" | "yd" | "yards" | "cy" | "volume" | "arrived" | "signed"
}
