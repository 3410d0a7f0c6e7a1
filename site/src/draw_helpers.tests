// What's shared by the tests that draw a line and put it into a sound ticket.
import ./answers { Answers }
import ./review { Review }
import ./sample_tickets { plain_ticket }
import ./ticket

pub fn project() -> Answers {
  var given = Answers {}
  given.project.settings[:max_ratio] = "0.45"
  given.project.settings[:cement_tolerance] = "2"
  given
}

pub fn pick(choices: [Str], draw: u16) -> Text { choices[Int(draw) % choices.size] }

pub fn reviewed(text: Str, given: Answers = project()) -> Review {
  review.of(ticket.read(text), given)
}

// The text goes above the ticket, below it, or between any two of its lines.
pub fn reviewed_with(text: Str, place: u16, given: Answers = project()) -> Review {
  var all: List<Text> = plain_ticket.lines().map(line => Text(line))
  all.insert(Int(place) % (all.size + 1), text)
  reviewed(all.join("\n"), given: given)
}

pub const other_facts = [
  "Temp 72 F",
  "W/C: 0.42",
  "W/C 0.42",
  "Load Total: 39124 lb",
  "Slump: 4.00 in",
  "Ticket 1042",
  "Time: 10:42",
  "Design",
  "Driver: Sam",
  "To Add: 12.0 gl",
  "Signed: ______",
]

pub const gaps = [" ", "   ", "\t", " | "]
