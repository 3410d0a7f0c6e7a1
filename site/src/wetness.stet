// Finds an aggregate's moisture and absorption, on the ticket or in what the inspector has typed.
import ./answers { Answers }
import ./figures
import ./moisture { Basis, Content, FreeContent, Moisture }
import ./ticket { Entry }
import ./units { Number }

// A moisture is of the kind that was named, and has this row's own figures. A printed figure comes
// before a typed one, unless it's out of range. One that was taken as the other kind is none of its
// own.
pub spec fn is_as_given(
  used: Moisture,
  entry: Entry,
  key: Str,
  given: Answers,
  basis: Basis?,
) -> Bool {
  match used {
    :total(content, absorption) => basis == :total
      and given_content(entry, key, given, :total, 0) == content
      and given_absorption(entry, given) == absorption
    :free(content, absorption) => basis == :free
      and given_content(entry, key, given, :free, max(-10, -(absorption else 10))) == content
      and given_absorption(entry, given) == absorption
  }
}

pub spec fn has_all_figures(entry: Entry, given: Answers, basis: Basis?) -> Bool {
  entry.row?.moisture is some(printed)
    and 0 <= printed <= 40
    and (basis == :free or (basis == :total and given_absorption(entry, given) is not none))
}

// It's printed or filled in for this row. If it was taken from another truck, it was this kind
// there.
pub spec fn is_own_figure(
  content: Number,
  entry: Entry,
  key: Str,
  given: Answers,
  basis: Basis?,
) -> Bool {
  entry.row?.moisture == content
    or (given.load.moistures.get(key) is some(filled)
      and figures.read_percent(filled.figure) == content
      and not is_other_kind(key, given, basis))
}

pub spec fn is_other_kind(key: Str, given: Answers, basis: Basis?) -> Bool {
  given.load.moistures.get(key)?.source is some(taken) and (basis is none or taken.basis != basis)
}

spec fn given_content(
  entry: Entry,
  key: Str,
  given: Answers,
  basis: Basis,
  lowest: Number,
) -> Number? {
  if entry.row?.moisture is some(printed) and lowest <= printed <= 40 { return printed }
  if is_other_kind(key, given, basis) { return none }
  figures.read_percent(try given.load.moistures.get(key)?.figure)
}

spec fn given_absorption(entry: Entry, given: Answers) -> Content? {
  if entry.row?.absorption is some(printed) and 0 <= printed <= 40 { return printed }
  Content.of(try figures.read_percent(try given.project.absorptions.get(entry.label_key())))
}

// `key` names the entry in the load's answers.
pub fn of(entry: Entry, key: Str, given: Answers, basis: Basis?) -> Moisture? {
  // Nothing stands in for a figure that's missing.
  claim if entry.row?.moisture is none and not given.load.moistures.has(key) { result is none }
  claim if basis is none { result is none }
  claim if basis == :total and entry.row?.absorption is none {
    result is none or given.project.absorptions.has(entry.label_key())
  }

  claim if result is some(found) { is_as_given(found, entry, key, given, basis) }

  // No stone is drier than oven-dry, so none soaks up more than its absorption.
  claim if result is some(:free(content, some(absorption))) { -content <= absorption }

  // Figures that are all there and in range are never refused.
  claim if has_all_figures(entry, given, basis) { result is not none }

  content = try content_of(entry, key, given, basis)
  absorption = absorption_of(entry, given)
  match try basis {
    :total => :total(try Content.of(content), try absorption)
    :free => :free(content, absorption)
  }
}

// The moisture's own figure, which may still be waiting for an absorption.
pub fn content_of(entry: Entry, key: Str, given: Answers, basis: Basis?) -> FreeContent? {
  claim if result is some(content) { is_own_figure(content, entry, key, given, basis) }

  lowest = lowest_moisture(entry, given, basis)
  printed_moisture(entry, lowest) else read_moisture(try given.load.moisture_at(key, basis), lowest)
}

fn absorption_of(entry: Entry, given: Answers) -> Content? {
  printed_absorption(entry)
    else read_absorption(try given.project.absorptions.get(entry.label_key()))
}

// A figure below this is drier than oven-dry, and would add to the allowance.
pub fn lowest_moisture(entry: Entry, given: Answers, basis: Basis?) -> Number {
  if basis == :total { 0 } else { -(absorption_of(entry, given) else 10) }
}

// A printed figure that can't be a moisture counts as missing.
pub fn printed_moisture(entry: Entry, lowest: Number) -> FreeContent? {
  as_moisture(try entry.row?.moisture, lowest)
}

pub fn printed_absorption(entry: Entry) -> Content? { Content.of(try entry.row?.absorption) }

pub fn read_moisture(typed: Str, lowest: Number) -> FreeContent? {
  as_moisture(try figures.read_percent(typed), lowest)
}

pub fn read_absorption(typed: Str) -> Content? { Content.of(try figures.read_percent(typed)) }

fn as_moisture(number: Number, lowest: Number) -> FreeContent? {
  if number < lowest { none } else { FreeContent.of(number) }
}
