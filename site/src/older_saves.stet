// Repairs what an earlier release saved: taken moistures without their kinds, total or free.
import unicode
import ./answers { Answers, Filled, Load, Source }
import ./borrowing
import ./figures
import ./log_entry { LogEntry }
import ./moisture { Basis }
import ./pour { Log, Pour }
import ./review { Review }
import ./truck

pub fn need_repair(given: Answers, log: Log) -> Bool {
  lacks_kinds(given.load) or log.trucks.any((_, logged) => lacks_kinds(logged.load))
}

// `entries` are those of the day's log.
pub fn repair(edit day: Pour, entries: [LogEntry]) {
  day.given.load = with_kinds(day.given, entries)
  for _, edit logged in day.log.trucks { logged.load = with_kinds(logged.answers(), entries) }
}

fn lacks_kinds(load: Load) -> Bool {
  load.moistures.any((_, filled) => filled.source is some(taken) and taken.basis is none)
}

// Gives each figure the kind that its truck in the log has it as, or else its row's. With neither,
// the field is emptied.
fn with_kinds(given: Answers, entries: [LogEntry]) -> Load {
  var load = copy given.load
  if not lacks_kinds(load) { return load }
  checked = truck.as_logged(given).reviewed()
  for key, filled in given.load.moistures {
    taken = filled.source else continue
    if taken.basis is not none { continue }
    sources = entries.filter(entry => entry.name == taken.name)
    load.set_moisture(key, match kind_taken(key, filled.figure, checked, sources) {
      some(basis) => Filled { ..filled, source: Source { ..taken, basis } }
      none => Filled { figure: "" }
    })
  }

  load
}

fn kind_taken(key: Str, figure: Str, checked: Review, sources: [LogEntry]) -> Basis? {
  line = checked.lines[try checked.lines.find_where(it => it.key == key)]
  label = unicode.fold_simple(line.entry.label)
  lent = Basis.all.filter(basis => sources.any(entry => {
    entry.moistures.get(borrowing.Measure { label, basis }) is some(content)
      and figures.read_percent(figure) == content
  }))

  if lent is [only] { only } else { checked.basis_of(line) }
}
