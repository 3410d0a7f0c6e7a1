// Settles what becomes of each entry on a ticket, from its own words and the inspector's answers.
import ./answers { Answers, Choice }
import ./figures
import ./ingredient { Ingredient, Kind }
import ./labels
import ./line_rules { is_accounted_for, is_asked_rightly, is_system_of, key_of, named_units }
import ./moisture { Basis }
import ./remarks
import ./ticket { Entry }
import ./units { System, Unit }
import ./vocabulary
import ./wetness
import ./words

pub type Question =
  | unreadable
  | unclear_amount
  | further_water
  | confirm_amount(guess: Kind)
  | unfamiliar(guess: Kind?)
  | repeats(line: Size, guess: Kind?)
  | same_amount(line: Size, guess: Kind?)
  | same_material(line: Size, guess: Kind?)
  | one_figure(guess: Kind)
  | no_unit(Kind)
  | wrong_unit(Kind)
  | no_target(Kind)

pub type Status = counted(Ingredient) | unrecognized(Question) | set_aside

// `key` names the entry in a Load's answers. `repeats` is an earlier line with the same label.
pub data Line { entry: Entry, key: Text, repeats: Size?, status: Status }

pub fn Line.ingredient(self) -> Ingredient? {
  claim if result is some(item) { @status == :counted(item) } else { @status is not :counted(_) }

  if @status is :counted(item) { item } else { none }
}

pub fn Line.is_unrecognized(self) -> Bool { @status is :unrecognized(_) }

// What's known about the ticket as a whole. It's mixed if a row is in the other system. `basis` is
// the inspector's answer.
pub data Context { system: System, is_mixed: Bool, basis: Basis? }

pub fn context_of(entries: [Entry], given: Answers, basis: Basis?) -> Context {
  claim is_system_of(result.system, entries, given) and result.basis == basis
  claim result.is_mixed == not named_units(entries, given).all(unit => unit.system == result.system)

  found = entries.filter(entry => entry.role == :ingredient).filter_map(it => unit_of(it, given))
  system = (found.first_where(unit => not unit.is_volume) else found.first())?.system else :us
  Context { system, is_mixed: found.any(unit => unit.system != system), basis }
}

pub fn settle(entries: [Entry], given: Answers, context: Context) -> List<Line> {
  claim result.size == entries.size
  claim every at, line in result {
    line.entry == entries[at] and is_accounted_for(line, at, given, context)
  }

  claim every at, line in result { is_asked_rightly(line, entries[..at], given) }

  // An answer about one line is never taken for another, even one with the same text.
  claim every at, line in result { line.key == key_of(entries, at) }

  List.filled_by(entries.size, at => line_at(entries, at, given, context))
}

fn line_at(entries: [Entry], at: Size, given: Answers, context: Context) -> Line {
  require at < entries.size
  claim result.entry == entries[at] and is_accounted_for(result, at, given, context)
  claim is_asked_rightly(result, entries[..at], given) and result.key == key_of(entries, at)

  entry = entries[at]
  key = key_at(entries, at)
  repeats = earlier_row(entries[..at], entry)
  same_amount = earlier_addition(entries[..at], entry)
  same_material = earlier_material(entries[..at], entry, given)
  chosen = given.load.choices.get(key)
  status: Status = match intent(entry, chosen, repeats, same_amount, same_material, given) {
    :leave_out => :set_aside
    :ask(question) => :unrecognized(question)
    :count_as(kind) => weigh(entry, at, kind, key, given, context)
  }

  Line { entry, key, repeats, status }
}

pub fn key_at(entries: [Entry], at: Size) -> Text {
  text = entries[at].text
  "{entries[..at].count(other => other.text == text)} {text}"
}

fn earlier_row(earlier: [Entry], entry: Entry) -> Size? {
  earlier.first_where(other => {
    other.role == :ingredient
      and other.row is not none
      and other.label.equals_no_case_ascii(entry.label)
  })?.line
}

// A driver's note and a plant's footer can tell of the same water in different words.
fn earlier_addition(earlier: [Entry], entry: Entry) -> Size? {
  printed = try entry.row
  if not entry.is_addition or printed.actual == 0 { return none }
  earlier.first_where(other => {
    other.is_addition
      and other.row is some(before)
      and before.actual == printed.actual
      and (before.unit == printed.unit or before.unit is none or printed.unit is none)
  })?.line
}

// A summary below the table can give the cement again, under another label.
fn earlier_material(earlier: [Entry], entry: Entry, given: Answers) -> Size? {
  claim (result is not none) == earlier.any(other => line_rules.may_restate(entry, other, given))

  earlier.first_where(other => is_same_material(entry, other, given))?.line
}

fn is_same_material(entry: Entry, other: Entry, given: Answers) -> Bool {
  claim result == line_rules.may_restate(entry, other, given)

  (some(printed), some(before)) = (entry.row, other.row) else return false
  if other.role != :ingredient or printed.actual == 0 or before.actual == 0 { return false }
  kind = guess_for(entry, given) else return false
  is_alike = kind == :cement or (kind.is_always_weighed() and printed.actual == before.actual)
  is_alike and guess_for(other, given) == kind
}

fn guess_for(entry: Entry, given: Answers) -> Kind? {
  given.project.labels.get(entry.label_key()) else labels.meaning(entry.label).kind
}

type Intent = count_as(Kind) | leave_out | ask(Question)

fn intent(
  entry: Entry,
  chosen: Choice?,
  repeats: Size?,
  same_amount: Size?,
  same_material: Size?,
  given: Answers,
) -> Intent {
  if chosen is some(:count_as(kind)) { return :count_as(kind) }
  if chosen == :leave_out { return :leave_out }
  is_paperwork = entry.role != :ingredient
    or (given.project.boilerplate.has(entry.text) and is_like_boilerplate(entry))
  if is_paperwork and not entry.is_addition { return :leave_out }
  printed = entry.row else return :ask(question_without_row(entry))

  meaning = if given.project.labels.get(entry.label_key()) is some(kind) {
    labels.Meaning { kind, is_familiar: true }
  } else {
    meaning_of(entry)
  }

  if entry.has_further_water(meaning.kind) { return :ask(:further_water) }

  // A ticket that's pasted twice would double the allowance.
  if repeats is some(line) { return :ask(:repeats(line, meaning.kind)) }
  if same_amount is some(line) { return :ask(:same_amount(line, meaning.kind)) }
  if same_material is some(line) { return :ask(:same_material(line, meaning.kind)) }
  if needs_confirming(entry) { return :ask(:confirm_amount(meaning.kind else :added_water)) }
  kind = meaning.kind else return :ask(:unfamiliar(none))

  // Slag is also sold as an aggregate, and a moisture or an absorption gives that away.
  is_porous = (printed.moisture else 0) != 0 or (printed.absorption else 0) != 0
  if kind.group == :cement and is_porous { return :ask(:unfamiliar(none)) }
  if not meaning.is_familiar { return :ask(:unfamiliar(kind)) }

  // The one figure may be a target whose actual weight is missing.
  is_doubtful = printed.target is none and kind.group is not none and not kind.is_always_weighed()
  if is_doubtful { :ask(:one_figure(kind)) } else { :count_as(kind) }
}

fn question_without_row(entry: Entry) -> Question {
  if entry.is_addition { :unclear_amount } else { :unreadable }
}

// Water that was added, and had no target, most likely didn't come from the plant.
fn meaning_of(entry: Entry) -> labels.Meaning {
  found = labels.meaning(entry.label)
  is_later = entry.is_addition and entry.row?.target is none and found.kind is none | some(:water)
  if is_later and (not found.is_familiar or needs_confirming(entry)) {
    labels.Meaning { ..found, kind: :added_water }
  } else {
    found
  }
}

// These are asked about on every truck, however well their labels are known.
fn needs_confirming(entry: Entry) -> Bool {
  has_other_figure = entry.row?.target is none and figures.count_in(entry.label) > 0
  is_total = words.letter_runs(entry.label).any(term => vocabulary.is_total(term))
  entry.is_addition and (entry.caption is not none or has_other_figure or is_total)
}

fn weigh(entry: Entry, id: Size, kind: Kind, key: Str, given: Answers, context: Context) -> Status {
  printed = entry.row else return :unrecognized(question_without_row(entry))
  if entry.has_further_water(kind) { return :unrecognized(:further_water) }
  if kind.is_always_weighed() and printed.target is none { return :unrecognized(:no_target(kind)) }
  unit =
    unit_of(entry, given) else usual_unit(kind, context) else return :unrecognized(:no_unit(kind))
  if kind.is_always_weighed() and unit.is_volume { return :unrecognized(:wrong_unit(kind)) }

  :counted(Ingredient {
    id,
    label: if entry.label.is_empty() { kind.label } else { entry.label },
    kind,
    unit,
    actual: printed.actual,
    target: printed.target,
    moisture: wetness.of(entry, key, given, entry.basis else context.basis),
  })
}

fn unit_of(entry: Entry, given: Answers) -> Unit? {
  entry.row?.unit else given.project.units.get(entry.label_key())
}

// A solid is always weighed, but 200 of water could be pounds or eight times as much.
fn usual_unit(kind: Kind, context: Context) -> Unit? {
  is_solid = kind.is_always_weighed() or kind == :dry_additive
  if is_solid and not context.is_mixed { context.system.weight_unit() } else { none }
}

// Records the inspector's choice for a line. What an unfamiliar label means is kept for later
// trucks too. Leaving out a row with weights isn't, since the next truck's may have water in it.
pub fn choose(edit given: Answers, line: Line, choice: Choice) {
  claim given.load.choices.get(line.key) == choice
  claim every key: Text {
    key == line.key or given.load.choices.get(key) == old given.load.choices.get(key)
  }

  claim identical(given.load, answers.Load { ..old given.load, choices: given.load.choices })

  // Later trucks never learn to pass over weights, added water or ice.
  claim if choice == :leave_out and line_rules.may_be_row(line.entry) {
    identical(given.project, old given.project)
  }

  entry = line.entry
  given.load.choices[line.key] = choice
  if entry.role != :ingredient or line.repeats is not none { return }

  match choice {
    :count_as(kind) => if not entry.label.is_empty()
        and not labels.meaning(entry.label).is_familiar {
      given.project.labels[entry.label_key()] = kind
    }
    :leave_out => if is_like_boilerplate(entry) and not given.project.boilerplate.has(entry.text) {
      given.project.boilerplate.push(entry.text)
    }
  }
}

pub fn is_like_boilerplate(entry: Entry) -> Bool {
  entry.row is none
    and not entry.is_addition
    and not labels.names_ingredient(entry.text)
    and not figures.has_amount(words.of(entry.text))
    and not remarks.may_have_weight(entry.text)
}
