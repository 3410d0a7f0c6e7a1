// Chooses the earlier truck's moisture to offer for a row that lacks its own.
import ./answers { Answers, Filled, Source }
import ./borrowing
import ./lines { Line }
import ./log_entry { LogEntry }
import ./moisture { Basis, FreeContent }
import ./review { Review }
import ./show
import ./wetness

// `place` and `name` are those of the truck that it's from.
pub data Offer { content: FreeContent, basis: Basis, place: Int, name: Text }

pub fn Offer.filled(self) -> Filled {
  Filled { figure: show.number(@content), source: Source { name: @name, basis: @basis } }
}

spec fn is_waiting(line: Line, checked: Review, given: Answers) -> Bool {
  wetness.content_of(line.entry, line.key, given, checked.basis_of(line)) is none
    and ((given.load.moistures.get(line.key)?.figure else "").is_blank()
      or wetness.is_other_kind(line.key, given, checked.basis_of(line)))
}

spec fn would_do(entry: LogEntry, line: Line, checked: Review, given: Answers) -> Bool {
  borrowing.measure_of(line, checked) is some(measure)
    and entry.moistures.get(measure) is some(content)
    and content >= wetness.lowest_moisture(line.entry, given, measure.basis)
}

// `line` is one of `checked`, which is the review of `given`, the truck at this place.
pub fn of(line: Line, checked: Review, given: Answers, place: Int, logged: [LogEntry]) -> Offer? {
  // It's an earlier truck's figure for the same thing, and no later one has a figure that would do.
  claim if result is some(found) {
    found.place < place
      and borrowing.measure_of(line, checked) is some(measure)
      and found.basis == measure.basis
      and logged.any(entry => {
        entry.place == found.place
          and entry.name == found.name
          and entry.moistures.get(measure) == found.content
      })
  }

  claim if is_waiting(line, checked, given) {
    every entry in logged {
      if entry.place < place and would_do(entry, line, checked, given) {
        result is some(found) and entry.place <= found.place
      }
    }
  }

  // It never takes the place of a figure that's printed or typed, or is drier than oven-dry.
  claim if result is some(found) {
    is_waiting(line, checked, given)
      and found.content >= wetness.lowest_moisture(line.entry, given, checked.basis_of(line))
  }

  measure = try borrowing.measure_of(line, checked)
  basis = checked.basis_of(line)
  lowest = wetness.lowest_moisture(line.entry, given, basis)
  is_blank = (given.load.moisture_at(line.key, basis) else "").is_blank()
  if not is_blank or wetness.content_of(line.entry, line.key, given, basis) is not none {
    return none
  }

  logged
    .filter_map(entry => {
      content = try entry.moistures.get(measure)
      if entry.place >= place or content < lowest { return none }
      Offer { content, basis: measure.basis, place: entry.place, name: entry.name }
    })
    .max_by(found => found.place)
}
