// Draws two trucks' tickets from one plant, and the ways that she might get from one to the other.
import ./draw_helpers { pick, project, reviewed }
import ./edit_helpers { type_in }
import ./lines
import ./review { Review }
import ./sample_tickets { plain_ticket, unsettled_ticket, with_other_weights }

fn review_of(load: Load) -> Review {
  reviewed(load.ticket, given: answers.Answers { ..project(), load })
}

fn answered(text: Str) -> Load {
  var given = project()
  given.load = Load { ticket: text, in_drum: "2", on_site: "10", has_confirmed_columns: true }
  for line in review_of(given.load).lines {
    if line.is_unrecognized() { lines.choose(edit given, line, :leave_out) }
    if line.ingredient()?.lacks_moisture() == true {
      given.load.moistures[line.key] = answers.Filled { figure: "6" }
    }
  }

  given.load
}

// The open truck's load, once the box has had each of the texts in turn.
fn after_edits(take load: Load, texts: [Text]) -> Load {
  var day = pour.Pour { given: Answers { ..project(), load } }
  type_in(edit day, texts)
  day.given.load
}

pub type FewLines = Int where 1 <= it <= 4

pub type Way =
  | paste_over
  | empty_then_paste
  | backspace_then_paste
  | keep_some_lines_then_paste(FewLines)
  | paste_below_then_delete
  | paste_above_then_delete

pub fn edits(way: Way, old_text: Text, new_text: Text) -> List<Text> {
  on_the_way: List<Text> = match way {
    :paste_over => []
    :empty_then_paste => [""]
    :backspace_then_paste => List.filled_by(old_text.size, n => old_text[..old_text.size - 1 - n])
    :keep_some_lines_then_paste(count) => [old_text.lines()[..count].join("\n")]
    :paste_below_then_delete => ["{old_text}\n{new_text}"]
    :paste_above_then_delete => ["{new_text}\n{old_text}"]
  }

  on_the_way + [new_text]
}

fn is_asked_afresh(load: Load) -> Bool {
  review_of(load).judgment.doubts == [:unrecognized_rows(1), :no_moisture("SAND")]
}

expect review_of(answered(unsettled_ticket)).judgment.allowance == :remaining(12)

const number_styles = ["Ticket ", "TICKET NO. ", "Ticket#", "Plant 3   Batch ticket: "]

test "a ticket with another number gets none of the last truck's answers" (
  way: Way,
  style: u16,
  changes: [Bool; 5],
) {
  before = unsettled_ticket.replace("Ticket ", pick(number_styles, style))
  after = with_other_weights(before.replace("1042", "1043"), changes)
  expect is_asked_afresh(after_edits(answered(before), edits(way, before, after)))
}

test "nor does one with no number, if two of its weights differ" (way: Way, changes: [Bool; 5]) {
  before = unsettled_ticket.replace("Ticket 1042   Truck 7", "Acme Ready Mix")
  after = with_other_weights(before, changes).replace("4,980", "4,985").replace("1,020", "1,015")
  expect is_asked_afresh(after_edits(answered(before), edits(way, before, after)))
}

test "a ticket with another number that's pasted over the last gets none of its water" (
  changes: [Bool; 5],
) {
  after = with_other_weights(unsettled_ticket.replace("1042", "1043"), changes)
  expect after_edits(answered(unsettled_ticket), [after]) == Load { ticket: after }
}

const keys = ["a", "7", " ", "\n", ",", ""]

// An empty key is a backspace.
test "a keystroke anywhere loses nothing that she has entered" (place: u16, key: u16) {
  at = Int(place) % unsettled_ticket.size
  typed = pick(keys, key)
  text =
    unsettled_ticket[..at] + typed + unsettled_ticket[at + if typed.is_empty() { 1 } else { 0 }..]
  load = answered(unsettled_ticket)
  expect Load { ..after_edits(load, [text]), erasing: load.erasing }
    == Load { ..load, ticket: text }
}

test "cutting out lines or pasting more keeps the water, and the answers about other lines" (
  place: u16,
  is_cut: Bool,
) {
  var all: List<Text> = unsettled_ticket.lines().map(line => Text(line))
  if is_cut {
    all.remove_range(5, 8)
  } else {
    all.insert(Int(place) % (all.size + 1), "RETARDER  9 oz  9 oz\nFIBER  15 lb  15 lb")
  }

  load = answered(unsettled_ticket)
  corrected = after_edits(load, [all.join("\n")])
  expect (corrected.in_drum, corrected.on_site) == ("2", "10")
  expect corrected.choices == load.choices and corrected.moistures == load.moistures
}

test "a remark that she has counted stays counted when it's cut out and put back" {
  text = "{plain_ticket}\nTrim water: 5 gal\nSigned: Sam"
  var given = project()
  given.load.ticket = text
  lines.choose(edit given, review_of(given.load).lines[8], :count_as(:added_water))
  expect review_of(after_edits(given.load, [plain_ticket, text])).judgment.allowance
    == :remaining(19)
}

test "two lines are enough for her to be asked about the columns again" {
  expect not after_edits(answered(unsettled_ticket), [
    "{unsettled_ticket}\na\nb",
  ]).has_confirmed_columns
}

test "no edit loses her water while the ticket keeps its number" (
  style: u16,
  changes: [Bool; 5],
  is_recased: Bool,
) {
  before = unsettled_ticket.replace("Ticket ", pick(number_styles, style))
  changed = with_other_weights(before, changes)
  corrected =
    after_edits(answered(before), [if is_recased { changed.lower_ascii() } else { changed }])
  expect (corrected.in_drum, corrected.on_site) == ("2", "10")
}

type Emptying = cut | cut_to_a_space | backspace | delete_from_the_top

fn emptied(way: Emptying, text: Text) -> List<Text> {
  match way {
    :cut => [""]
    :cut_to_a_space => [" ", "", "\n"]
    :backspace => List.filled_by(text.size, n => text[..text.size - 1 - n])
    :delete_from_the_top => List.filled_by(text.size, n => text[n + 1..])
  }
}

test "however the box is emptied, the same text gets back all that she had entered" (
  way: Emptying,
  has_number: Bool,
) {
  text = if has_number {
    Text(unsettled_ticket)
  } else {
    unsettled_ticket.replace("Ticket 1042", "Acme")
  }

  load = answered(text)
  expect after_edits(load, emptied(way, text) + [text]) == load
}

test "a ticket with the same number gets what a correction would, and any other text nothing" (
  way: Emptying,
  changes: [Bool; 5],
) {
  load = answered(unsettled_ticket)
  empty = after_edits(load, emptied(way, unsettled_ticket))
  tidied = with_other_weights(unsettled_ticket, changes)
  expect after_edits(empty, [tidied]) == after_edits(load, [tidied])

  other = each(tidied.replace("1042", each("1043", "104", "10420", "")), "C")
  expect after_edits(empty, [other]) == Load { ticket: other }
}

test "another number that's pasted over what's left of a ticket gets none of its water" (
  kept: u16,
) {
  remains = unsettled_ticket[..Int(kept) % unsettled_ticket.size]
  after = unsettled_ticket.replace("1042", "1043")
  expect after_edits(answered(unsettled_ticket), [remains, after]) == Load { ticket: after }
}

// Cutting out several lines drops the answers about them, as any correction does.
test "a ticket that's cut out in two parts keeps its water, whichever text comes back" (at: u16) {
  text = unsettled_ticket.replace("Ticket 1042", "Acme")
  rest = text[Int(at) % text.size..]
  back = after_edits(answered(text), [rest, "", each(text, Text(rest))])
  expect (back.in_drum, back.on_site) == ("2", "10")
}

test "water that's typed before the first ticket is that truck's" {
  expect after_edits(Load { in_drum: "2" }, [" ", unsettled_ticket]).in_drum == "2"
}

test "words that are typed over a ticket cost it nothing, and another ticket gets nothing of it" (
  has_number: Bool,
) {
  text = if has_number {
    Text(unsettled_ticket)
  } else {
    unsettled_ticket.replace("Ticket 1042", "Acme")
  }

  load = answered(text)
  typed_over = after_edits(load, ["h", "he", "hello", "hell"])
  expect after_edits(typed_over, [text]) == load

  other = with_other_weights(text, [true; 5]).replace("1042", "1043")
  expect after_edits(typed_over, [other]) == Load { ticket: other }
}

test "a ticket that's retyped key by key keeps its water unless its number is another, and is asked afresh" {
  (before, after, water) = each(
    ("Acme", "Acme", "10"),
    ("Ticket 1042", "Ticket 1042", "10"),
    ("Ticket 1042", "Ticket 1043", ""),
    ("Ticket 1042", "Acme", ""),
  )
  text = unsettled_ticket.replace("Ticket 1042", after)
  keystrokes = List.filled_by(text.size, n => Text(text[..n + 1]))
  load = after_edits(answered(unsettled_ticket.replace("Ticket 1042", before)), keystrokes)
  expect load.on_site == water and is_asked_afresh(load)
}
