// The words that more than one part of the reader looks for. A term is a run of letters, in lower
// case. Where the parts take different words, a table shows it, and each cell decides whether some
// ticket is asked about.
import ./ingredient { Kind }
import ./words

// Every one of these is water in an addition, a plant's total or a column's name. It may also be a
// row's label, or be one name with the word before it in a heading, as in "Actual Wat".
table WaterWord | is_label: Bool | pairs_in_heading: Bool {
  water         | true           | true
  wtr           | true           | false
  wat           | false          | true
}

pub fn is_water(term: Str) -> Bool { WaterWord.from_name(term) is not none }

pub fn is_water_label(term: Str) -> Bool { WaterWord.from_name(term)?.is_label == true }

pub fn is_paired_water(term: Str) -> Bool { WaterWord.from_name(term)?.pairs_in_heading == true }

// The owner's words for water that was added. Of these, a familiar label can only have "added".
pub fn is_adding(term: Str) -> Bool { term is "added" | "extra" | "additional" }

// Words for water that didn't come through the plant's meter: the kind that each makes of a row of
// water, and whether it makes a column one of added water by itself.
table LaterWord | in_label: Kind? | heads_column: Bool {
  drum          | :drum_water     | true
  truck         | :drum_water     | false
  wash          | :drum_water     | false
  washout       | :drum_water     | false
  site          | :added_water    | true
  jobsite       | :added_water    | true
  temper        | :added_water    | true
  job           | :added_water    | false
  retemper      | none            | true
}

pub fn later_water(term: Str) -> Kind? { LaterWord.from_name(term)?.in_label }

pub fn heads_added_water(term: Str) -> Bool {
  is_adding(term) or LaterWord.from_name(term)?.heads_column == true
}

// Words for a limit or a plant's setting. The four functions below say what each column means, and
// have the phrases that go with it.
table LimitWord | is_setting: Bool | is_limit: Bool | is_plants_own: Bool | heads_workings: Bool {
  max           | true             | true           | true                | true
  maximum       | true             | true           | true                | true
  allowed       | true             | true           | true                | true
  allowable     | true             | true           | true                | true
  permitted     | true             | true           | true                | true
  limit         | false            | true           | true                | true
  exceed        | false            | true           | true                | true
  allowance     | false            | true           | true                | true
  remaining     | false            | true           | true                | true
  available     | false            | true           | true                | true
  permissible   | false            | true           | true                | true
  design        | true             | false          | true                | true
  trim          | true             | false          | true                | true
  held          | true             | false          | true                | true
  withheld      | true             | false          | true                | true
  adjust        | true             | false          | false               | true
  temp          | true             | false          | false               | true
  temperature   | true             | false          | false               | true
  ratio         | true             | false          | false               | false
}

// A line that opens with these words is a remark, and tells of nothing that went into the truck.
pub fn tells_of_setting(subject: Str) -> Bool {
  subject.lower_ascii().contains("to add")
    or words.letter_runs(subject).any(term => LimitWord.from_name(term)?.is_setting == true)
}

// Added water that sounds like this is asked about, and can't be counted. A column whose name does
// has the plant's workings, whatever its other words are.
pub fn sounds_like_limit(text: Str) -> Bool {
  terms = words.letter_runs(text)
  spaced = " {terms.join(" ")} "
  ["to add", "be added", "up to", "more than", "at most"].any(it => spaced.contains(" {it} "))
    or terms.any(term => LimitWord.from_name(term)?.is_limit == true)
}

// An amount with these words asks nothing, even though it follows added water on its line.
pub fn is_plants_own(text: Str) -> Bool {
  sounds_like_limit(text)
    or text.lower_ascii().starts_with("adjust water")
    or words.letter_runs(text).any(term => LimitWord.from_name(term)?.is_plants_own == true)
}

// It can be in the name of a column of the plant's workings. heading has more such words, which
// only a heading uses.
pub fn heads_workings(term: Str) -> Bool { LimitWord.from_name(term)?.heads_workings == true }

// A limit's word has its effect in all the places that look for a limit.
claim every word: LimitWord {
  not word.is_limit or (word.is_plants_own and word.heads_workings)
}

// Only these open a plain limit, which asks nothing even if it says "added".
pub fn is_maximum(term: Str) -> Bool { term is "max" | "maximum" }

pub fn is_temperature(term: Str) -> Bool { term is "temp" | "temperature" }

pub fn is_total(term: Str) -> Bool { term is "total" | "totals" }

// A sum repeats what the rows have already said.
pub fn is_sum(term: Str) -> Bool { is_total(term) or term is "gross" | "tare" | "net" }
