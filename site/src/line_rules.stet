// What lines.stet is proved to make of each entry. None of this is built into the page, and it's
// written apart from that code, so that one slip can't change both.
import ./answers { Answers }
import ./ingredient { Ingredient, Kind }
import ./labels
import ./lines { Context, Line }
import ./moisture { Basis }
import ./remarks
import ./ticket { Entry }
import ./units { System, Unit }
import ./wetness

// A counted line stands for its own entry, at the weights that are printed there, and has no other
// water. Its kind, unit and moisture are those that were printed or given. An ingredient's row is
// only ever set aside because the inspector said so, and if it may be a row, she said so of this
// truck.
pub spec fn is_accounted_for(line: Line, at: Int, given: Answers, context: Context) -> Bool {
  match line.status {
    :counted(item) => item.id == at
      and line.entry.row is some(printed)
      and item.actual == printed.actual
      and item.target == printed.target
      and not may_drop_water(line.entry, item.kind)
      and (item.moisture is none
        or printed.moisture is not none
        or given.load.moistures.has(line.key))
      and is_right_kind(item.kind, line, given)
      and is_right_unit(item, line.entry, given, context)
      and is_right_moisture(item, line, given, line.entry.basis else context.basis)
    :unrecognized(_) => true
    :set_aside if line.entry.is_addition => given.load.choices.get(line.key) == :leave_out
    :set_aside => line.entry.role != :ingredient
      or given.load.choices.get(line.key) == :leave_out
      or (not may_be_row(line.entry) and given.project.boilerplate.has(line.entry.text))
  }
}

// It has a weight, even one that can't be read, or it tells of added water or ice.
pub spec fn may_be_row(entry: Entry) -> Bool {
  entry.row is not none or entry.is_addition or remarks.may_have_weight(entry.text)
}

// Whatever she answers, the row's weight isn't all the water that's on its line.
spec fn may_drop_water(entry: Entry, kind: Kind) -> Bool {
  entry.further == :water or (entry.further is not none and kind.group is none | some(:water))
}

// It's what she chose for this line. If she chose nothing, the line is no remark, and its label is
// one that she has explained or that's familiar. A guess is never counted.
spec fn is_right_kind(kind: Kind, line: Line, given: Answers) -> Bool {
  entry = line.entry
  if given.load.choices.get(line.key) is some(choice) { return choice == :count_as(kind) }
  if entry.role != :ingredient and not entry.is_addition { return false }
  if kind is :cement | :supplement and may_hold_water(entry) { return false }
  if given.project.labels.get(entry.label_key()) is some(explained) { return kind == explained }
  labels.meaning(entry.label) == labels.Meaning { kind, is_familiar: true }
}

// Only an aggregate has a moisture or an absorption.
spec fn may_hold_water(entry: Entry) -> Bool {
  (entry.row?.moisture else 0) != 0 or (entry.row?.absorption else 0) != 0
}

// Only a solid's unit is ever assumed, and cement, sand and stone are never counted by volume.
spec fn is_right_unit(item: Ingredient, entry: Entry, given: Answers, context: Context) -> Bool {
  is_bulk = item.kind is :cement | :supplement | :sand | :stone
  if is_bulk and item.unit.is_volume { return false }
  if entry.row?.unit is some(printed) { return item.unit == printed }
  if given.project.units.get(entry.label_key()) is some(said) { return item.unit == said }
  (is_bulk or item.kind == :dry_additive)
    and not context.is_mixed
    and item.unit == context.system.weight_unit()
}

spec fn is_right_moisture(item: Ingredient, line: Line, given: Answers, basis: Basis?) -> Bool {
  used = item.moisture else return not wetness.has_all_figures(line.entry, given, basis)
  wetness.is_as_given(used, line.entry, line.key, given, basis)
}

// Until she has answered, a row that may repeat an earlier one is never counted, and a plain row of
// the table always is.
pub spec fn is_asked_rightly(line: Line, earlier: [Entry], given: Answers) -> Bool {
  if given.load.choices.get(line.key) == :leave_out { return line.status == :set_aside }
  if given.load.choices.has(line.key) { return line.status != :set_aside }
  if earlier.any(other => may_repeat(line.entry, other)) { return line.status is not :counted(_) }
  if earlier.any(other => may_restate(line.entry, other, given)) {
    return line.status is not :counted(_)
  }

  line.status is :counted(_) or not is_plain_row(line.entry, given)
}

spec fn may_repeat(entry: Entry, other: Entry) -> Bool {
  (some(now), some(before)) = (entry.row, other.row) else return false
  has_same_label = other.role == :ingredient and other.label.equals_no_case_ascii(entry.label)
  has_same_amount = now.actual == before.actual
    and (now.unit == before.unit or now.unit is none or before.unit is none)
  has_same_label or (entry.is_addition and other.is_addition and now.actual > 0 and has_same_amount)
}

spec fn likely_kind(entry: Entry, given: Answers) -> Kind? {
  given.project.labels.get(entry.label_key()) else labels.meaning(entry.label).kind
}

// A summary can give a material another label. Nearly every load has one cement, and two of any
// other solid seldom weigh just the same.
pub spec fn may_restate(entry: Entry, other: Entry, given: Answers) -> Bool {
  (some(now), some(before)) = (entry.row, other.row) else return false
  kind = likely_kind(entry, given) else return false
  other.role == :ingredient
    and likely_kind(other, given) == kind
    and now.actual > 0
    and before.actual > 0
    and (kind == :cement or (kind is :supplement | :sand | :stone and now.actual == before.actual))
}

// It has a familiar label, a target and a unit, no further water, and nothing that's odd for
// cement, sand or stone.
spec fn is_plain_row(entry: Entry, given: Answers) -> Bool {
  printed = entry.row else return false
  (some(kind), some(unit)) = (labels.meaning(entry.label).kind, printed.unit) else return false
  entry.role == :ingredient
    and not entry.is_addition
    and not may_drop_water(entry, kind)
    and labels.meaning(entry.label).is_familiar
    and not given.project.labels.has(entry.label_key())
    and printed.target is not none
    and not (kind is :cement | :supplement | :sand | :stone and unit.is_volume)
    and not (kind is :cement | :supplement and may_hold_water(entry))
}

pub spec fn key_of(entries: [Entry], at: Int) -> [u8] {
  require 0 <= at < entries.size

  signed_decimal(entries[..at].count(other => other.text == entries[at].text))
    + " ".bytes
    + entries[at].text.bytes
}

pub proof fn keys_differ(entries: [Entry], earlier: Int, later: Int) {
  require 0 <= earlier < later < entries.size
  claim key_of(entries, earlier) != key_of(entries, later)
}

spec fn named_unit(entry: Entry, given: Answers) -> Unit? {
  entry.row?.unit else given.project.units.get(entry.label_key())
}

pub spec fn named_units(entries: [Entry], given: Answers) -> List<Unit> {
  entries.filter(entry => entry.role == :ingredient).filter_map(entry => named_unit(entry, given))
}

// Pounds that are taken for kilograms would more than double the cement.
pub spec fn is_safely_assumed(line: Line, entries: [Entry], given: Answers) -> Bool {
  item = line.ingredient() else return true
  named_unit(line.entry, given) is not none
    or named_units(entries, given).all(unit => unit.system == item.unit.system)
}

// The system is that of one of the rows, and of one that's weighed if there is any.
pub spec fn is_system_of(system: System, entries: [Entry], given: Answers) -> Bool {
  named = named_units(entries, given)
  if named.is_empty() { return system == :us }
  has_weight = named.any(unit => not unit.is_volume)
  named.any(unit => unit.system == system and not (has_weight and unit.is_volume))
}
