// Erases a ticket in many ways, and follows its truck into the log.
import ./answers { Filled, Load }
import ./edit_helpers { Deletion, after_edits, answered, begun_with, logged_at, type_in }
import ./intake
import ./lines
import ./sample_tickets { ticket_a, ticket_b, ticket_c, unsettled_ticket, with_other_weights }
import ./truck

const emptyings: List<Deletion> = [:at_once, :to_a_space, :backspace, :delete_from_the_top]

test "however the box is emptied, the same text gets back all that she had entered" (
  has_number: Bool,
) {
  text = if has_number {
    Text(unsettled_ticket)
  } else {
    unsettled_ticket.replace("Ticket 1042", "Acme")
  }

  load = answered(text)
  expect after_edits(load, each(emptyings).done_to(text) + [text]) == load
}

test "a ticket with the same number gets what a correction would, and any other text nothing" (
  changes: [Bool; 5],
) {
  load = answered(unsettled_ticket)
  empty = after_edits(load, each(emptyings).done_to(unsettled_ticket))
  tidied = with_other_weights(unsettled_ticket, changes)
  expect after_edits(empty, [tidied]) == after_edits(load, [tidied])

  other = each(tidied.replace("1042", each("1043", "104", "10420", "")), "C")
  expect after_edits(empty, [other]) == Load { ticket: other }
}

// Cutting out several lines drops the answers about them, as any correction does.
test "a ticket that's cut out in two parts keeps its water, whichever text comes back" (at: u16) {
  text = unsettled_ticket.replace("Ticket 1042", "Acme")
  rest = text[Int(at) % text.size..]
  back = after_edits(answered(text), [rest, "", each(text, Text(rest))])
  expect (back.in_drum, back.on_site) == ("2", "10")
}

test "words that are typed over a ticket cost it nothing, and another ticket gets nothing of it" (
  has_number: Bool,
) {
  text = if has_number {
    Text(unsettled_ticket)
  } else {
    unsettled_ticket.replace("Ticket 1042", "Acme")
  }

  load = answered(text)
  typed_over = after_edits(load, ["h", "he", "hello", "hell"])
  expect after_edits(typed_over, [text]) == load

  other = with_other_weights(text, [true; 5]).replace("1042", "1043")
  expect after_edits(typed_over, [other]) == Load { ticket: other }
}

test "the last truck keeps its answers, whatever took its ticket's place in the box" {
  var day = begun_with(ticket_c)
  day.given.load.moistures[truck.as_logged(day.given).reviewed().lines[4].key] = Filled {
    figure: "6",
  }

  before = truck.as_logged(day.given)
  expect before.reviewed().judgment.allowance == :remaining(4)

  backspaced = Deletion.backspace.done_to(ticket_c)
  ways: List<List<Text>> = [[], [""], ["h", "he", "hello", ""], [ticket_c.repeat(100)], backspaced]
  type_in(edit day, each(ways))
  expect truck.as_logged(day.given) == before
  type_in(edit day, [ticket_b])
  expect logged_at(day, 1) == before
}

test "a ticket that was corrected by shortening it is logged as corrected" {
  var day = begun_with("{ticket_a}\nXYZ 50 gal")
  ways: List<List<Text>> = [[], [""], ["h", "he", ""]]
  type_in(edit day, [ticket_a] + each(ways) + [ticket_b])
  expect logged_at(day, 1).load.ticket == ticket_a
}

// It has a typed moisture and a row that's left out, which have to outlast the erasing too.
const flawed =
  "{ticket_c.replace("0.5% ", "10.55%")}\nXYZ 50 gal\nWater added on site: 300 gal\nLot 88 gal"

type Correction =
  | typed_over
  | digit_deleted
  | digits_backspaced
  | spaces_deleted
  | last_line_deleted
  | lengthened

// The texts that the box goes through.
fn Correction.made_to(self, text: Text) -> List<Text> {
  match self {
    :typed_over => [text.replace("10.55%", "2%")]
    :digit_deleted => [text.replace("300 gal", "30 gal")]
    :digits_backspaced => ["10.5%", "10.%", "10%", "1%"].map(it => text.replace("10.55%", it))
    :spaces_deleted => [text.replace("AIR         ", "AIR        ")]
    :last_line_deleted => [text.replace("\nLot 88 gal", "")]
    :lengthened => [text.replace("250 gal", "250.5 gal")]
  }
}

test "however a ticket is corrected and then erased, its truck is logged as it was corrected" (
  corrections: [Correction; 2],
  deletion: Deletion,
) {
  // Going on from the last line to the one above is erasing line by line.
  last_cut = corrections.last_where(it => it != :spaces_deleted)
  if last_cut == :last_line_deleted
      and deletion is :lines | :lines_then_their_ends | :lines_leaving_blanks {
    return
  }

  var day = begun_with(flawed)
  for line in truck.as_logged(day.given).reviewed().lines {
    if line.is_unrecognized() { lines.choose(edit day.given, line, :leave_out) }
    if line.entry.label == "SAND" {
      day.given.load.set_moisture(line.key, Filled { figure: "6" })
    }
  }

  entered = day.given.load
  for correction in corrections { type_in(edit day, correction.made_to(day.given.load.ticket)) }
  corrected = copy day.given.load.ticket
  type_in(edit day, deletion.done_to(corrected))
  intake.start_next(edit day, each("", ticket_b))
  expect logged_at(day, 1).load == Load { ..entered, ticket: corrected }
}

test "a ticket that can't be concrete yet keeps its correction too" {
  cryptic = ticket_a.replace("CEMENT", "XJ-9  ").replace("FLY ASH", "FA     ")
  corrected = cryptic.replace("6.0%", "6%")
  var day = begun_with(cryptic)
  type_in(edit day, [corrected] + Deletion.backspace.done_to(corrected) + [ticket_b])
  expect logged_at(day, 1).load.ticket == corrected
}
