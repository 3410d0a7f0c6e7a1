// Chooses the earlier truck's moisture to offer for a row that lacks its own.
import unicode
import ./answers { Answers, Load, Source }
import ./borrowing
import ./figures
import ./lines { Line }
import ./log_entry { LogEntry }
import ./moisture { Basis, FreeContent }
import ./review { Review }
import ./show
import ./truck
import ./wetness

// `number` and `name` are those of the truck that it's from.
pub data Offer { content: FreeContent, basis: Basis, number: Int, name: Text }

pub fn Offer.figure(self) -> Text { show.number(@content) }

pub fn Offer.source(self) -> Source { Source { name: @name, basis: @basis } }

spec fn is_waiting(line: Line, checked: Review, given: Answers) -> Bool {
  wetness.content_of(line.entry, line.key, given, checked.basis_of(line)) is none
    and ((given.load.moistures.get(line.key) else "").is_blank()
      or wetness.is_other_kind(line.key, given, checked.basis_of(line)))
}

spec fn would_do(entry: LogEntry, line: Line, checked: Review, given: Answers) -> Bool {
  borrowing.measure_of(line, checked) is some(measure)
    and entry.moistures.get(measure) is some(content)
    and content >= wetness.lowest_moisture(line.entry, given, measure.basis)
}

// `line` is one of `checked`, which is the review of `given`, the truck with this number.
pub fn of(line: Line, checked: Review, given: Answers, number: Int, logged: [LogEntry]) -> Offer? {
  // It's an earlier truck's figure for the same thing, and no later one has a figure that would do.
  claim if result is some(found) {
    found.number < number
      and borrowing.measure_of(line, checked) is some(measure)
      and found.basis == measure.basis
      and logged.any(entry => {
        entry.number == found.number
          and entry.name == found.name
          and entry.moistures.get(measure) == found.content
      })
  }

  claim if is_waiting(line, checked, given) {
    every entry in logged {
      if entry.number < number and would_do(entry, line, checked, given) {
        result is some(found) and entry.number <= found.number
      }
    }
  }

  // It never takes the place of a figure that's printed or typed, or is drier than oven-dry.
  claim if result is some(found) {
    is_waiting(line, checked, given)
      and found.content >= wetness.lowest_moisture(line.entry, given, checked.basis_of(line))
  }

  measure = try borrowing.measure_of(line, checked)
  basis = checked.basis_of(line)
  lowest = wetness.lowest_moisture(line.entry, given, basis)
  is_blank = (given.load.moisture_at(line.key, basis) else "").is_blank()
  if not is_blank or wetness.content_of(line.entry, line.key, given, basis) is not none {
    return none
  }

  logged
    .filter_map(entry => {
      content = try entry.moistures.get(measure)
      if entry.number >= number or content < lowest { return none }
      Offer { content, basis: measure.basis, number: entry.number, name: entry.name }
    })
    .max_by(found => found.number)
}

// An earlier release saved taken moistures without their kinds.
pub fn lacks_kinds(load: Load) -> Bool {
  load.moisture_sources.any((key, _) => not load.moisture_bases.has(key))
}

// Gives each of those the kind that its truck in the log has that figure as, or else its row's.
// With neither, the field is emptied.
pub fn with_kinds(given: Answers, logged: [LogEntry]) -> Load {
  var load = copy given.load
  if not lacks_kinds(load) { return load }
  checked = truck.as_logged(given).reviewed()
  for key, name in given.load.moisture_sources {
    if load.moisture_bases.has(key) { continue }
    figure = given.load.moistures.get(key) else ""
    sources = logged.filter(entry => entry.name == name)
    if kind_taken(key, figure, checked, sources) is some(basis) {
      load.moisture_bases[key] = basis
    } else {
      load.set_moisture(key, "", none)
    }
  }

  load
}

fn kind_taken(key: Str, figure: Str, checked: Review, sources: [LogEntry]) -> Basis? {
  line = checked.lines[try checked.lines.find_where(it => it.key == key)]
  label = unicode.fold_simple(line.entry.label)
  lent = Basis.all.filter(basis => sources.any(entry => {
    entry.moistures.get(borrowing.Measure { label, basis }) is some(content)
      and figures.read_percent(figure) == content
  }))

  if lent is [only] { only } else { checked.basis_of(line) }
}
