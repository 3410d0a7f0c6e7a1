// Draws lines that meet the rule for added water and ice, and follows each to the load's verdict.
import ./answers { Answers }
import ./page_helpers { plain_ticket }
import ./review { Review }
import ./ticket
import ./units { Unit }

fn project() -> Answers {
  var given = Answers {}
  given.project.settings[:max_ratio] = "0.45"
  given.project.settings[:cement_tolerance] = "2"
  given
}

fn pick(choices: [Str], draw: u16) -> Text { choices[Int(draw) % choices.size] }

// The text goes above the ticket, below it, or between any two of its lines.
fn reviewed(text: Str, place: u16, given: Answers = project()) -> Review {
  var all: List<Text> = plain_ticket.lines().map(line => Text(line))
  all.insert(Int(place) % (all.size + 1), text)
  review.of(ticket.read(all.join("\n")), given)
}

fn water_beyond_ticket(checked: Review) -> Int {
  checked.judgment.account.water - reviewed("", 0).judgment.account.water
}

// Each of these is 30 of some unit.
const tellings: List<(Text, Unit)> = [
  ("Water ADDED~: 30 gal", :gallon),
  ("ADDED water~ 30 gal", :gallon),
  ("Water ADDED on site~: 30 gal", :gallon),
  ("Gallons ADDED~: 30", :gallon),
  ("ADDED gl~ = 30", :gallon),
  ("ADDED~ 30gals", :gallon),
  ("30 gal ADDED~", :gallon),
  ("H2O ADDED~: 30 lb", :pound),
  ("ADDED WTR~ 30 lbs", :pound),
  ("ADDED wat~: 30 kg", :kilogram),
  ("Litres ADDED~: 30", :liter),
  ("ADDED~: 30 L", :liter),
  ("Ice~: 30 lb", :pound),
  ("30 kg of ICE~", :kilogram),
  ("Ice (lb)~ 30", :pound),
]

const adding_words = ["added", "ADDED", "Extra", "additional"]

const qualifiers = [
  "",
  "",
  " to adjust slump",
  " at job",
  " from trim",
  " for design temp",
  " by driver",
  " of held amount",
  " to net ratio",
]

const other_facts = [
  "Temp 72 F",
  "W/C: 0.42",
  "W/C 0.42",
  "Load Total: 39124 lb",
  "Slump: 4.00 in",
  "Ticket 1042",
  "Time: 10:42",
  "Design",
  "Driver: Sam",
  "To Add: 12.0 gl",
  "Signed: ______",
]

const gaps = [" ", "   ", "\t", " | "]

data Telling { wording: u16, adding_word: u16, qualifier: u16, before: u16?, after: u16?, gap: u16 }

fn Telling.unit(self) -> Unit { tellings[Int(@wording) % tellings.size].1 }

fn Telling.line(self) -> Text {
  core = tellings[Int(@wording) % tellings.size].0
    .replace("ADDED", pick(adding_words, @adding_word))
    .replace("~", pick(qualifiers, @qualifier))
  parts: List<Text?> = [
    @before.map(draw => pick(other_facts, draw)),
    core,
    @after.map(draw => pick(other_facts, draw)),
  ]
  parts.filter_map(part => part).join(pick(gaps, @gap))
}

test "no allowance is given until added water or ice is counted" (told: Telling, place: u16) {
  line = told.line()
  checked = reviewed(line, place)
  if checked.judgment.allowance is none {
    expect checked.lines.any(it => it.is_unrecognized())
  } else {
    expect (line, water_beyond_ticket(checked)) == (line, told.unit().mass(30))
  }
}

const captions = [
  "Water ADDED (gal)",
  "ADDED gallons:",
  "Slump   Air   ADDED H2O",
  "Truck | Total | Ice",
  "Max water ADDED",
  "Ice (lb)",
]

const figure_lines = [
  "30", "30 gal", "4.0   6.0   30", "4 in | 6% | 30", "10:42  72F  30", "--  30",
]

const line_breaks = ["\n", "\r\n", "\n\n", "\n-------\n"]

test "figures under those words are always asked about" (
  caption: u16,
  adding_word: u16,
  line_break: u16,
  numbers: u16,
  place: u16,
) {
  words_above = pick(captions, caption).replace("ADDED", pick(adding_words, adding_word))
  below = pick(figure_lines, numbers)
  checked = reviewed("{words_above}{pick(line_breaks, line_break)}{below}", place)
  expect checked.judgment.allowance is none
  expect checked.lines.any(line => line.is_unrecognized() and line.entry.text.contains("30"))
}
