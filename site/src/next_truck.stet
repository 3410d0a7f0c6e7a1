// Tells a correction to a ticket from the next truck's ticket.
import ./answers { Load }
import ./erasing
import ./lines
import ./ticket { Entry }
import ./words { squeezed }

// Emptying the box decides nothing, since the ticket may be on its way back.
pub fn is_started_by(typed: Str, load: Load) -> Bool {
  claim if typed.is_blank() { not result }

  if typed.is_blank() { return false }
  if load.ticket.is_blank() {
    return not load.erased.is_empty() and copy_of(typed, load) is none
  }

  if is_wiped(load) {
    is_retyped =
      lines_only_in(typed, load.ticket) < 2 and plain_number(typed) == plain_number(load.erased[0])
    return ticket.has_rows(typed) and copy_of(typed, load) is none and not is_retyped
  }

  is_another_ticket(load.ticket, typed) or is_pasted_over_remains(typed, load)
}

// Whether the box has lost every row of the load's ticket.
fn is_wiped(load: Load) -> Bool {
  not load.erased.is_empty()
    and not ticket.has_rows(load.ticket)
    and load.erased.any(text => ticket.has_rows(text))
}

// The load's own ticket, as it last stood, if this has the same text or the same plain number.
pub fn copy_of(text: Str, load: Load) -> Text? {
  known: List<Text> = if load.ticket.is_blank() or is_wiped(load) {
    load.erased
  } else {
    [load.ticket]
  }

  // A number that was typed over the ticket isn't its own.
  known.last_where(own => has_same_text(own, text)) else known.first_where(
    own => has_same_number(own, text) and (own == known[0] or ticket.has_rows(own))
  )
}

// What's left of a ticket may have lost its number.
fn is_pasted_over_remains(typed: Str, load: Load) -> Bool {
  last = plain_number(load.erased.first() else "") else return false
  next = plain_number(typed) else return false
  last != next
    and not has_same_number(load.ticket, typed)
    and lines_only_in(typed, load.ticket) >= 2
}

// Typing changes one line at a time. Two tickets from one plant share many lines, and can share all
// but the one with their number. A ticket that keeps its number is the same one, however it's
// tidied.
fn is_another_ticket(before: Str, after: Str) -> Bool {
  if has_same_number(before, after) { return false }
  has_other_number(before, after)
    or (lines_only_in(before, after) >= 2 and lines_only_in(after, before) >= 2)
}

pub fn has_same_text(one: Str, other: Str) -> Bool { squeezed(one) == squeezed(other) }

pub fn has_same_number(before: Str, after: Str) -> Bool {
  plain_number(before) is some(number) and plain_number(after) == number
}

pub fn has_other_plain_number(before: Str, after: Str) -> Bool {
  (plain_number(before), plain_number(after)) is (some(last), some(next)) and last != next
}

// Typing or erasing a digit changes a number's length, unless that's its only digit.
fn has_other_number(before: Str, after: Str) -> Bool {
  (some(last), some(next)) = (number_on(before), number_on(after)) else return false
  last != next and last.size == next.size > 1
}

const digits = ascii_set("0123456789")

// The first digits that follow the word "ticket" on its line.
fn number_on(text: Str) -> Text? {
  for line in text.lower_ascii().lines() {
    rest = line.cut_text("ticket").1 else continue
    from = rest.find_in(digits) else continue
    return rest[from..rest.skip(from, digits)]
  }

  none
}

// The word straight after "Ticket" or "Ticket No.", if it has three digits and isn't a date. Any
// other figure on that line could be the same for every truck.
fn plain_number(text: Str) -> Text? {
  for line in text.lower_ascii().lines() {
    rest = line.cut_text("ticket").1 else continue
    terms = rest.replace("#", " ").replace(":", " ").replace("no.", " ").words().list()
    number = terms.first_where(term => term is not "no" | "num" | "number" | "id") else continue
    is_plain = number.bytes.all(byte => byte is '0'..='9' | 'a'..='z')
    if is_plain and number.bytes.count(byte => byte.is_digit()) >= 3 { return Text(number) }
  }

  none
}

// The plain number, with its letters as they're printed.
pub fn printed_number(text: Str) -> Text? {
  number = try plain_number(text)
  from = try text.lower_ascii().find_bytes(number)
  text[from..from + number.size]
}

// The next truck can also come in by steps, each of which looks like a correction. So when several
// lines come or go at once, she's asked again about any that may now be another truck's.
pub fn correct(edit load: Load, typed: Str) {
  claim load.ticket == typed

  // Forgetting her water would add to the allowance.
  claim load.in_drum == old load.in_drum and load.on_site == old load.on_site

  // It brings in no moisture.
  claim load.moistures.size <= old load.moistures.size
  claim every key, filled in load.moistures { old load.moistures.get(key) == filled }

  // Emptying the box forgets nothing at all.
  claim if typed.is_blank() {
    identical(load, Load {
      ..old load,
      ticket: load.ticket,
      erased: load.erased,
      last_cut: load.last_cut,
    })
  }

  last_rows: Text? = if is_wiped(load) {
    load.erased.last_where(text => ticket.has_rows(text))
  } else {
    none
  }

  before: Text = copy_of(typed, load) else last_rows else load.ticket
  if ticket.has_rows(typed) and (typed.count("\n") - before.count("\n")).abs() >= 2 {
    entries = entries_of(typed)
    kept = lasting_keys(entries_of(before), entries)

    if erasing.is_step(load.ticket, typed) and lines_only_in(typed, load.ticket) < 2 {
      // The log may yet get the erased lines back, and then needs her answers about them.
      shown = Set.of(List.filled_by(entries.size, at => lines.key_at(entries, at)))
      keep_answers(edit load, key => kept.has(key) or not shown.has(key))
    } else {
      keep_answers(edit load, key => kept.has(key))
      load.confirmed.retain((_, concern) => concern is :dry(_))
      load.has_confirmed_columns = false
    }
  }

  erasing.record(edit load, typed)
  load.ticket = typed
}

fn keep_answers(edit load: Load, is_kept: fn(Str) -> Bool) {
  load.choices.retain((key, _) => is_kept(key))
  load.moistures.retain((key, _) => is_kept(key))
  load.confirmed.retain((key, _) => is_kept(key))
}

fn entries_of(text: Str) -> List<Entry> { ticket.read_unless_too_long(text).entries }

// A line is the same one if the ticket has it as many times as before. A remark that she has
// counted stays counted, since nothing would ask about it again.
fn lasting_keys(before: [Entry], after: [Entry]) -> Set<Text> {
  var kept = Set<Text>()
  for entries in [before, after] {
    for at, entry in entries {
      is_same =
        before.count(it => it.text == entry.text) == after.count(it => it.text == entry.text)
      if is_same or entry.role == :remark { kept.add(lines.key_at(entries, at)) }
    }
  }

  kept
}

fn lines_only_in(text: Str, other: Str) -> Int {
  others = Set.of(other.lines().map(line => squeezed(line)))
  text.lines().count(line => not line.is_blank() and not others.has(squeezed(line)))
}

test "replacing a ticket starts another" {
  expect is_another_ticket("No. 1\nColumns\nSAND 100", "No. 2\nColumns\nSAND 101")
}

test "correcting, adding, removing, joining or splitting lines doesn't" {
  after = each("a 1\nb 5\nc 3", "a 1\nb 2\nc 3\nd 4\ne 5", "c 3", "a 1b 2\nc 3", "a\n1\nb 2\nc 3")
  expect not is_another_ticket("a 1\nb 2\nc 3", after)
}
