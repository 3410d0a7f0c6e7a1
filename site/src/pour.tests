import ./arrival { Way, edits }
import ./edit_helpers { begun_with, logged_at, paste, type_in }
import ./intake
import ./lines
import ./sample_tickets { reprint, ticket_a, ticket_b, ticket_c }
import ./ticket
import ./draw_helpers

test "however the next truck starts, the last keeps its ticket and its water" (way: Way) {
  var day = begun_with(ticket_a)
  type_in(edit day, edits(way, ticket_a, ticket_b))
  expect logged_at(day, 1).load == Load { ticket: ticket_a, on_site: "20" }
  expect (day.given.number, day.given.load.ticket, day.given.load.on_site) == (2, ticket_b, "")
}

test "it keeps its answers too, whatever took its ticket's place in the box" {
  var day = begun_with(ticket_c)
  day.given.load.moistures[truck.as_logged(day.given).reviewed().lines[4].key] = answers.Filled {
    figure: "6",
  }

  before = truck.as_logged(day.given)
  expect before.reviewed().judgment.allowance == :remaining(4)

  backspaced = edits(:backspace_then_paste, ticket_c, "")
  ways: List<List<Text>> = [[], [""], ["h", "he", "hello", ""], [ticket_c.repeat(100)], backspaced]
  type_in(edit day, each(ways))
  expect truck.as_logged(day.given) == before
  type_in(edit day, [ticket_b])
  expect logged_at(day, 1) == before
}

test "a ticket that was corrected by shortening it is logged as corrected" {
  var day = begun_with("{ticket_a}\nXYZ 50 gal")
  ways: List<List<Text>> = [[], [""], ["h", "he", ""]]
  type_in(edit day, [ticket_a] + each(ways) + [ticket_b])
  expect logged_at(day, 1).load.ticket == ticket_a
}

test "text with no row is never logged, and takes no number" {
  var day = begun_with("hello")
  intake.start_next(edit day, "")
  type_in(edit day, [ticket_a])
  expect day.log == (Log {}) and day.given.number == 1
}

test "a label that she explains goes to the open truck and to later ones, and to no other" {
  cryptic = ticket_a.replace("FLY ASH", "ASH-2  ")
  var day = begun_with(cryptic)
  intake.start_next(edit day, cryptic.replace("1042", "1043"))
  day.open(1)
  line = truck.as_logged(day.given).reviewed().lines[3]
  apply(edit day.given, it => lines.choose(edit it, line, :count_as(:supplement)))
  intake.start_next(edit day, cryptic.replace("1042", "1044"))
  day.close()
  expect [1, 2, 3].map(number => logged_at(day, number).reviewed().judgment.allowance)
    == [:remaining(4), none, :remaining(24)]
}

test "going back restores the trucks, and leaves the project as it is" {
  before = begun_with(ticket_a)
  var day = copy before
  intake.start_next(edit day, ticket_b)
  apply(edit day.given, it => it.project.settings[:max_ratio] = "0.5")
  day.go_back(before)
  expect day.log == before.log and truck.as_logged(day.given) == truck.as_logged(before.given)
  expect day.given.project_to_come().typed(:max_ratio) == "0.5"
}

test "starting a truck with some rows of the last takes none from it" {
  var day = begun_with(ticket_a)
  intake.start_next(edit day, ticket_a.lines()[1..5].join("\n"))
  expect logged_at(day, 1).load.ticket == ticket_a
}

type Edit = whole(u8) | below(u8) | cut_end(u16) | cut_start(u16) | empty | word

fn Edit.applied_to(self, box: Str) -> Text {
  tickets: List<Text> = [ticket_a, ticket_b, ticket_c, reprint]
  match self {
    :whole(draw) => tickets[draw % 4]
    :below(draw) => "{box}\n{tickets[draw % 4]}"
    :cut_end(draw) => box[..Int(draw) % (box.size + 1)]
    :cut_start(draw) => box[Int(draw) % (box.size + 1)..]
    :empty => ""
    :word => "hello"
  }
}

test "no editing drops an entry, leaves one without rows, or loses a truck's water" (
  all: [Edit; 8],
) {
  var day = begun_with(ticket_a), count = 1
  for one in all {
    type_in(edit day, [one.applied_to(day.given.load.ticket)])
    var closed = copy day
    closed.close()
    expect closed.log.trucks.size >= count
    count = closed.log.trucks.size
    expect closed.log.trucks.all((number, logged) => {
      ticket.has_rows(logged.load.ticket) and (logged.load.on_site == "20") == (number == 1)
    })
  }
}

// It has a typed moisture and a row that's left out, which have to outlast the erasing too.
const flawed =
  "{ticket_c.replace("0.5% ", "10.55%")}\nXYZ 50 gal\nWater added on site: 300 gal\nLot 88 gal"

type Correction =
  | typed_over
  | digit_deleted
  | digits_backspaced
  | spaces_deleted
  | last_line_deleted
  | lengthened

// The texts that the box goes through.
fn Correction.made_to(self, text: Text) -> List<Text> {
  match self {
    :typed_over => [text.replace("10.55%", "2%")]
    :digit_deleted => [text.replace("300 gal", "30 gal")]
    :digits_backspaced => ["10.5%", "10.%", "10%", "1%"].map(it => text.replace("10.55%", it))
    :spaces_deleted => [text.replace("AIR         ", "AIR        ")]
    :last_line_deleted => [text.replace("\nLot 88 gal", "")]
    :lengthened => [text.replace("250 gal", "250.5 gal")]
  }
}

type Deletion =
  | at_once
  | backspace
  | delete_from_the_top
  | keys_then_words
  | lines
  | lines_then_their_ends
  | lines_leaving_blanks
  | half_then_the_rest
  | half
  | half_then_enter
  | typed_over_half

fn Deletion.done_to(self, text: Text) -> List<Text> {
  ends = List.filled_by(text.size, n => text.size - 1 - n)
  line_ends = ends.filter(at => at == 0 or text[at] == '\n')
  half = Text(text.cut_text("FLY ASH").0)
  match self {
    :at_once => [""]
    :backspace => ends.map(at => Text(text[..at]))
    :delete_from_the_top => List.filled_by(text.size, n => Text(text[n + 1..]))
    :keys_then_words => ends
      .filter(at => at > text.size - 9 or at == 0 or text[at].is_space())
      .map(at => Text(text[..at]))
    :lines => line_ends.map(at => Text(text[..at]))
    :lines_then_their_ends =>
      ends.filter(at => line_ends.has(at) or line_ends.has(at - 1)).map(at => Text(text[..at]))
    :lines_leaving_blanks => line_ends.map(at => text[..at] + "\n".repeat(text[at..].count("\n")))
    :half_then_the_rest => [half, ""]
    :half => [half]
    :half_then_enter => [half, "{half}\n"]
    :typed_over_half => ["{half}x", ""]
  }
}

test "however a ticket is corrected and then erased, its truck is logged as it was corrected" (
  corrections: [Correction; 2],
  deletion: Deletion,
) {
  // Going on from the last line to the one above is erasing line by line.
  last_cut = corrections.last_where(it => it != :spaces_deleted)
  if last_cut == :last_line_deleted
      and deletion is :lines | :lines_then_their_ends | :lines_leaving_blanks {
    return
  }

  var day = begun_with(flawed)
  for line in truck.as_logged(day.given).reviewed().lines {
    if line.is_unrecognized() { lines.choose(edit day.given, line, :leave_out) }
    if line.entry.label == "SAND" {
      day.given.load.set_moisture(line.key, answers.Filled { figure: "6" })
    }
  }

  entered = day.given.load
  for correction in corrections { type_in(edit day, correction.made_to(day.given.load.ticket)) }
  corrected = copy day.given.load.ticket
  type_in(edit day, deletion.done_to(corrected))
  intake.start_next(edit day, each("", ticket_b))
  expect logged_at(day, 1).load == Load { ..entered, ticket: corrected }
}

test "a ticket that can't be concrete yet keeps its correction too" {
  cryptic = ticket_a.replace("CEMENT", "XJ-9  ").replace("FLY ASH", "FA     ")
  corrected = cryptic.replace("6.0%", "6%")
  var day = begun_with(cryptic)
  type_in(edit day, [corrected] + Deletion.backspace.done_to(corrected) + [ticket_b])
  expect logged_at(day, 1).load.ticket == corrected
}

// Each # is the ticket's number.
const tops = [
  "Ticket #",
  "DELIVERY TICKET  1200 Quarry Road\nTicket #",
  "Batch Ticket 09JAN27  No. #",
  "Ticket A-#",
  "Load #",
  "Acme",
]

type Landing = over | erased(Deletion) | over_a_word | below(Removal) | above(Removal) | inside

type Removal = at_once | by_keys | table_first | pasted_again

data Successor { top: u16, numbers: u16, is_wetter: Bool, landing: Landing, is_answered: Bool }

// What's left of a ticket at each step, as it's removed from beside another.
fn Removal.leaves(self, text: Text) -> List<Text> {
  match self {
    :at_once => [""]
    :by_keys => Deletion.backspace.done_to(text)
    :table_first => [text.cut_text("Material").0, ""]
    :pasted_again => []
  }
}

test "however another ticket is pasted, the last truck stays as it was, and passes nothing on" (
  drawn: Successor,
) {
  (from, to) = [(1042, 1043), (999, 1000), (1042, 1042)][Int(drawn.numbers) % 3]
  form = ticket_a.replace("Ticket 1042", draw_helpers.pick(tops, drawn.top))
  last = form.replace("#", "{from}")
  next = form
    .replace("#", "{to}")
    .replace("250 gal", if drawn.is_wetter { "251 gal" } else { "250 gal" })
  if next == last { return }

  var day = begun_with(last)
  day.given.load.decision = :accepted
  before = truck.as_logged(day.given)
  match drawn.landing {
    :over => {}
    :erased(way) => type_in(edit day, way.done_to(last))
    :over_a_word => type_in(edit day, ["hello"])
    :below(_) => paste(edit day, next, "{last}\n{next}")
    :above(_) => paste(edit day, next, "{next}\n{last}")
    :inside => paste(edit day, next, last.replace("SAND", "{next}SAND"))
  }

  if drawn.is_answered { day.given.load.identity.settle() }
  match drawn.landing {
    :below(way) if way != :pasted_again =>
      type_in(edit day, way.leaves("{last}\n").map(rest => rest + next))
    :above(way) if way != :pasted_again =>
      type_in(edit day, way.leaves("\n{last}").map(rest => next + rest))
    else => paste(edit day, next, next)
  }

  expect (day.given.load.ticket, day.given.load.on_site, day.given.load.decision)
    == (next, "", none)
  day.close()
  expect day.log.trucks.size == 2
    and logged_at(day, 1) == before
    and logged_at(day, 2).load.ticket == next
}

test "the ticket as it was before a correction is asked about, and one that was cut out isn't" {
  printed = "{ticket_a}\nWater added on site: 300 gal"
  corrected = printed.replace("300", "30")
  var day = begun_with(printed)
  type_in(edit day, [corrected] + each([], [""], Deletion.backspace.done_to(corrected)))
  expect arrival.of(printed, printed, none, day.given, day.log) == :doubtful(none)
  expect arrival.of(corrected, corrected, none, day.given, day.log) == :correction
}

test "lines that are cut out and pasted back, or are too few to be a ticket, are a correction" {
  (top, rows) = ticket_a.cut_text("SAND")
  var day = begun_with(ticket_a)
  type_in(edit day, [Text(top)])
  paste(edit day, "SAND{rows else ""}", ticket_a)
  more = "\nRETARDER  9 oz  9 oz\nFIBER  15 lb  15 lb"
  paste(edit day, more, ticket_a + more)
  expect day.log == (Log {}) and day.given.load == Load { ticket: ticket_a + more, on_site: "20" }
}

test "the question stays until she answers, whatever she types or pastes next" {
  var day = begun_with(ticket_a)
  before = truck.as_logged(day.given)
  paste(edit day, reprint, reprint)
  type_in(edit day, [reprint.replace("1042", "10425")])
  intake.start_next(edit day, ticket_b)
  expect logged_at(day, 1) == before
    and logged_at(day, 2).reviewed().judgment.doubts == [:may_be_logged]
}
