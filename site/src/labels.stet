// Works out what a row's label means. A label is only familiar if every word in it is.
import ./ingredient { Kind }
import ./vocabulary { later_water }
import ./words

// `kind` is the best guess, which is only relied on if `is_familiar`.
pub data Meaning { kind: Kind?, is_familiar: Bool }

// Each phrase is replaced by one word before the label is read, so that a water reducer isn't
// taken for water, or slag cement for plain cement.
const phrases: List<(Text, Text)> = [
  ("water reducer", "admixture"),
  ("water reducing", "admixture"),
  ("water red", "admixture"),
  ("fly ash", "flyash"),
  ("silica fume", "flyash"),
  ("slag cement", "ggbs"),
  ("fine aggregate", "sand"),
  ("fine agg", "sand"),
  ("coarse aggregate", "stone"),
  ("coarse agg", "stone"),
]

pub fn meaning(label: Str) -> Meaning {
  terms = terms_of(label)
  found = meaning_of_words(label, terms)
  if is_plain_slag(label, terms) { Meaning { ..found, is_familiar: false } } else { found }
}

// Whether it's plainly a material's name, even if it may be either of two.
pub fn is_known_name(label: Str) -> Bool { meaning_of_words(label, terms_of(label)).is_familiar }

// Slag may be an aggregate, unless the label also has a cement's name or one of its three grades.
fn is_plain_slag(label: Str, terms: [Text]) -> Bool {
  terms.has("slag")
    and terms.all(term => term == "slag" or kind_named(term) is none)
    and not label.split_in(not_digits).list().any(it => it is "80" | "100" | "120")
}

fn meaning_of_words(label: Str, terms: [Text]) -> Meaning {
  kinds = terms.filter_map(term => kind_named(term))
  if kinds.is_empty() {
    return Meaning { kind: terms.filter_map(hint).first(), is_familiar: false }
  }

  is_one_kind = kinds.all(kind => kind == kinds[0])
  if is_one_kind and kinds[0] == :water { return meaning_of_water(terms) }
  if kinds.has(:supplement) and describes_stone(label, terms) {
    return Meaning { kind: none, is_familiar: false }
  }

  is_plain = terms.all(term => kind_named(term) is not none or is_qualifier(term))
  Meaning { kind: if is_one_kind { kinds[0] } else { none }, is_familiar: is_one_kind and is_plain }
}

// Slag is also sold as an aggregate, by its size. The numbers are the usual sizes of stone.
fn describes_stone(label: Str, terms: [Text]) -> Bool {
  numbers = label.split_in(not_digits).list()
  terms.any(
    term => term is "coarse" | "fine" | "crushed" | "washed" | "pea" | "river" | "manufactured"
  )
    or terms.any(term => term is "mm" | "in" | "inch")
    or numbers.any(
      it => it is "4" | "5" | "6" | "7" | "8" | "9" | "56" | "57" | "67" | "78" | "89" | "467"
    )
}

const not_digits = ascii_set_where(c => c is not '0'..='9')

fn meaning_of_water(terms: [Text]) -> Meaning {
  place = terms.filter_map(term => later_water(term)).first()
  is_plain = terms.all(term => {
    kind_named(term) == :water
      or is_qualifier(term)
      or later_water(term) is not none
      or term is "added" | "in" | "on" | "at" | "the" | "left"
  })

  Meaning { kind: place else :water, is_familiar: is_plain }
}

fn terms_of(label: Str) -> List<Text> {
  var text = " {words.letter_runs(label).join(" ")} "
  for (phrase, term) in phrases { text = text.replace(" {phrase} ", " {term} ") }
  words.letter_runs(text)
}

pub fn names_ingredient(text: Str) -> Bool {
  terms_of(text).any(term => kind_named(term) is not none or term is "agg" | "aggregate")
}

// Whether the text tells of water that didn't come through the plant's meter.
pub fn names_later_water(text: Str) -> Bool {
  terms = terms_of(text)
  terms.any(term => kind_named(term) == :water)
    and terms.any(term => later_water(term) is not none or term == "added")
}

fn kind_named(term: Str) -> Kind? {
  if vocabulary.is_water_label(term) { :water } else { material_named(term) }
}

table material_named(term: Str) -> Kind? {
  "cement" or "cem" or "portland" or "opc"    => :cement
  "flyash" or "slag" or "ggbs" or "ggbfs" or "pfa" => :supplement
  "pozzolan" or "microsilica" or "metakaolin" => :supplement
  "sand"                                      => :sand
  "stone" or "gravel" or "rock" or "limestone" or "granite" => :stone
  "ice"                                       => :ice
  "admixture" or "admix" or "air" or "aea" or "retarder" => :admixture
  "accelerator" or "plasticizer" or "superplasticizer" => :admixture
  "wra" or "mrwr" or "hrwr"                   => :admixture
  "fiber" or "fibers" or "fibre" or "fibres"  => :dry_additive
  else                                        => none
}

// These are too short to be sure of. "FA" has no hint, since it's fly ash at one plant and fine
// aggregate at the next.
table hint(term: Text) -> Kind? {
  "agg" or "aggregate" or "ca" or "stn" or "pea" or "coarse" => :stone
  "snd" or "fines"                => :sand
  "ash" or "scm"                  => :supplement
  "cmt" or "type"                 => :cement
  "wr" or "wrda" or "ae" or "adm" => :admixture
  else                            => none
}

// Words that describe a material without changing what it is.
fn is_qualifier(term: Str) -> Bool {
  term is "type" | "class" | "grade" | "no" | "i" | "ii" | "iii" | "il" | "v" | "gu" | "c" | "f"
    or term is "natural" | "washed" | "crushed" | "manufactured" | "concrete" | "river" | "pea"
    or term is "fine" | "coarse" | "mm" | "in" | "inch" | "entrainer" | "entraining" | "agent"
    or term is "hot" | "cold" | "chilled" | "city" | "well" | "batch" | "plant"
    or term is "lb" | "kg" | "gal" | "oz" | "ml" | "l"
}
