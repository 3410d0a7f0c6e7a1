// Draws two trucks' tickets from one plant, and the ways that she might get from one to the other.
import ./draw_helpers { pick }
import ./edit_helpers {
  Deletion, Landing, after_edits, answered, begun_with, is_asked_afresh, logged_at, paste_in,
  type_in,
}
import ./intake
import ./sample_tickets { reprint, ticket_a, ticket_b, unsettled_ticket, with_other_weights }

const number_styles = ["Ticket ", "TICKET NO. ", "Ticket#", "Plant 3   Batch ticket: "]

test "a ticket with another number gets none of the last truck's answers" (
  landing: Landing,
  style: u16,
  changes: [Bool; 5],
) {
  before = unsettled_ticket.replace("Ticket ", pick(number_styles, style))
  after = with_other_weights(before.replace("1042", "1043"), changes)
  expect is_asked_afresh(after_edits(answered(before), landing.on_the_way(before, after) + [after]))
}

test "nor does one with no number, if two of its weights differ" (
  landing: Landing,
  changes: [Bool; 5],
) {
  // Inside the last, only its being pasted gives such a ticket away. That's drawn further down.
  if landing == :inside { return }

  before = unsettled_ticket.replace("Ticket 1042   Truck 7", "Acme Ready Mix")
  after = with_other_weights(before, changes).replace("4,980", "4,985").replace("1,020", "1,015")
  expect is_asked_afresh(after_edits(answered(before), landing.on_the_way(before, after) + [after]))
}

test "a ticket with another number that's pasted over the last gets none of its water" (
  changes: [Bool; 5],
) {
  after = with_other_weights(unsettled_ticket.replace("1042", "1043"), changes)
  expect after_edits(answered(unsettled_ticket), [after]) == Load { ticket: after }
}

test "no edit loses her water while the ticket keeps its number" (
  style: u16,
  changes: [Bool; 5],
  is_recased: Bool,
) {
  before = unsettled_ticket.replace("Ticket ", pick(number_styles, style))
  changed = with_other_weights(before, changes)
  corrected =
    after_edits(answered(before), [if is_recased { changed.lower_ascii() } else { changed }])
  expect (corrected.in_drum, corrected.on_site) == ("2", "10")
}

test "another number that's pasted over what's left of a ticket gets none of its water" (
  kept: u16,
) {
  remains = unsettled_ticket[..Int(kept) % unsettled_ticket.size]
  after = unsettled_ticket.replace("1042", "1043")
  expect after_edits(answered(unsettled_ticket), [remains, after]) == Load { ticket: after }
}

test "water that's typed before the first ticket is that truck's" {
  expect after_edits(Load { in_drum: "2" }, [" ", unsettled_ticket]).in_drum == "2"
}

test "a ticket that's retyped key by key keeps its water unless its number is another, and is asked afresh" {
  (before, after, water) = each(
    ("Acme", "Acme", "10"),
    ("Ticket 1042", "Ticket 1042", "10"),
    ("Ticket 1042", "Ticket 1043", ""),
    ("Ticket 1042", "Acme", ""),
  )
  text = unsettled_ticket.replace("Ticket 1042", after)
  keystrokes = List.filled_by(text.size, n => Text(text[..n + 1]))
  load = after_edits(answered(unsettled_ticket.replace("Ticket 1042", before)), keystrokes)
  expect load.on_site == water and is_asked_afresh(load)
}

test "however the next truck starts, the last keeps its ticket and its water" (landing: Landing) {
  var day = begun_with(ticket_a)
  type_in(edit day, landing.on_the_way(ticket_a, ticket_b) + [ticket_b])
  expect logged_at(day, 1).load == Load { ticket: ticket_a, on_site: "20" }
  expect (day.given.place, day.given.load.ticket, day.given.load.on_site) == (2, ticket_b, "")
}

// Each # is the ticket's number.
const tops = [
  "Ticket #",
  "DELIVERY TICKET  1200 Quarry Road\nTicket #",
  "Batch Ticket 09JAN27  No. #",
  "Ticket A-#",
  "Load #",
  "Acme",
]

const removals: List<Deletion> = [:at_once, :backspace, :table_first]

// With no `removal`, a ticket that lands beside the last is then pasted over both.
data Successor {
  top: u16,
  numbers: u16,
  is_wetter: Bool,
  landing: Landing,
  removal: u8?,
  is_answered: Bool,
}

test "however another ticket is pasted, the last truck stays as it was, and passes nothing on" (
  drawn: Successor,
) {
  (from, to) = [(1042, 1043), (999, 1000), (1042, 1042)][Int(drawn.numbers) % 3]
  form = ticket_a.replace("Ticket 1042", pick(tops, drawn.top))
  last = form.replace("#", "{from}")
  next = form
    .replace("#", "{to}")
    .replace("250 gal", if drawn.is_wetter { "251 gal" } else { "250 gal" })
  if next == last { return }

  // This one is a known fault, which has the next test to itself.
  if last.starts_with("DELIVERY")
      and from == 1042
      and drawn.landing == :erased(:delete_from_the_top) {
    return
  }

  var day = begun_with(last)
  day.given.load.decision = :accepted
  before = truck.as_logged(day.given)
  piece = if drawn.landing is :below | :above | :inside { next } else { "" }
  for text in drawn.landing.on_the_way(last, next) { paste_in(edit day, piece, text) }
  if drawn.is_answered { day.given.load.identity.settle() }
  match (drawn.landing, drawn.removal.map(at => removals[at % 3])) {
    (:below, some(removal)) =>
      type_in(edit day, removal.done_to("{last}\n").map(rest => rest + next))
    (:above, some(removal)) =>
      type_in(edit day, removal.done_to("\n{last}").map(rest => next + rest))
    else => paste_in(edit day, next, next)
  }

  expect (day.given.load.ticket, day.given.load.on_site, day.given.load.decision)
    == (next, "", none)
  day.close()
  expect day.log.trucks.size == 2
    and logged_at(day, 1) == before
    and logged_at(day, 2).load.ticket == next
}

// README.md lists this among the known faults. The number seems to be swapped, 1200 for 1042.
test "deleting a misread number from above the real one starts a truck, and the last keeps its water" {
  top = "DELIVERY TICKET  1200 Quarry Road"
  var day = begun_with("{top}\n{ticket_a}")
  type_in(edit day, Deletion.delete_from_the_top.done_to(day.given.load.ticket))
  paste_in(edit day, ticket_b, ticket_b)
  day.close()
  expect day.log.trucks.values().map(logged => logged.reviewed().judgment.allowance)
    == [:remaining(4), :remaining(24), :over_by(6)]
}

test "the ticket as it was before a correction is asked about, and one that was cut out isn't" {
  printed = "{ticket_a}\nWater added on site: 300 gal"
  corrected = printed.replace("300", "30")
  var day = begun_with(printed)
  type_in(edit day, [corrected] + each([], [""], Deletion.backspace.done_to(corrected)))
  expect of(printed, printed, none, day.given, day.log) == :doubtful(none)
  expect of(corrected, corrected, none, day.given, day.log) == :correction
}

test "lines that are cut out and pasted back, or are too few to be a ticket, are a correction" {
  (top, rows) = ticket_a.cut_text("SAND")
  var day = begun_with(ticket_a)
  type_in(edit day, [Text(top)])
  paste_in(edit day, "SAND{rows else ""}", ticket_a)
  more = "\nRETARDER  9 oz  9 oz\nFIBER  15 lb  15 lb"
  paste_in(edit day, more, ticket_a + more)
  expect day.log == (Log {}) and day.given.load == Load { ticket: ticket_a + more, on_site: "20" }
}

test "the question stays until she answers, whatever she types or pastes next" {
  var day = begun_with(ticket_a)
  before = truck.as_logged(day.given)
  paste_in(edit day, reprint, reprint)
  type_in(edit day, [reprint.replace("1042", "10425")])
  intake.start_next(edit day, ticket_b)
  expect logged_at(day, 1) == before
    and logged_at(day, 2).reviewed().judgment.doubts == [:may_be_logged]
}
