// Chooses the earlier truck's moisture to offer for a row that lacks its own.
import ./answers { Answers }
import ./borrowing
import ./lines { Line }
import ./log_entry { LogEntry }
import ./moisture { FreeContent }
import ./review { Review }
import ./show
import ./wetness

// `number` and `name` are those of the truck that it's from.
pub data Offer { content: FreeContent, number: Int, name: Text }

pub fn Offer.figure(self) -> Text { show.number(@content) }

// `line` is one of `checked`, which is the review of `given`, the truck with this number.
pub fn of(line: Line, checked: Review, given: Answers, number: Int, logged: [LogEntry]) -> Offer? {
  measure = try borrowing.measure_of(line, checked)
  lowest = wetness.lowest_moisture(line.entry, given, measure.basis)
  is_blank = (given.load.moistures.get(line.key) else "").is_blank()
  if not is_blank or wetness.printed_moisture(line.entry, lowest) is not none { return none }

  logged
    .filter_map(entry => {
      content = try entry.moistures.get(measure)
      if entry.number >= number or content < lowest { return none }
      Offer { content, number: entry.number, name: entry.name }
    })
    .max_by(found => found.number)
}
