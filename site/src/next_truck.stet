// Tells a correction to a ticket from the next truck's ticket.
import ./answers { Load }
import ./lines
import ./ticket { Entry }

// Typing changes one line at a time. Two tickets from one plant share many lines, and can share all
// but the one with their number. A ticket that keeps its number is the same one, however it's
// tidied.
pub fn is_another_ticket(before: Str, after: Str) -> Bool {
  if plain_number(before) is some(number) and plain_number(after) == number { return false }
  has_other_number(before, after)
    or (lines_only_in(before, after) >= 2
      and (after.is_blank() or lines_only_in(after, before) >= 2))
}

// Typing or erasing a digit changes a number's length, unless that's its only digit.
fn has_other_number(before: Str, after: Str) -> Bool {
  (some(last), some(next)) = (number_on(before), number_on(after)) else return false
  last != next and last.size == next.size > 1
}

const digits = ascii_set("0123456789")

// The first digits that follow the word "ticket" on its line.
fn number_on(text: Str) -> Text? {
  for line in text.lower_ascii().lines() {
    rest = line.cut_text("ticket").1 else continue
    from = rest.find_in(digits) else continue
    return rest[from..rest.skip(from, digits)]
  }

  none
}

// The word straight after "Ticket" or "Ticket No.", if it has three digits and isn't a date. Any
// other figure on that line could be the same for every truck.
fn plain_number(text: Str) -> Text? {
  for line in text.lower_ascii().lines() {
    rest = line.cut_text("ticket").1 else continue
    terms = rest.replace("#", " ").replace(":", " ").replace("no.", " ").words().list()
    number = terms.first_where(term => term is not "no" | "num" | "number" | "id") else continue
    is_plain = number.bytes.all(byte => byte is '0'..='9' | 'a'..='z')
    if is_plain and number.bytes.count(byte => byte.is_digit()) >= 3 { return Text(number) }
  }

  none
}

// The next truck can also come in by steps, each of which looks like a correction. So when several
// lines come or go at once, she's asked again about any that may now be another truck's.
pub fn correct(edit load: Load, typed: Str) {
  claim load.ticket == typed

  // Forgetting her water would add to the allowance.
  claim load.in_drum == old load.in_drum and load.on_site == old load.on_site

  if (typed.count("\n") - load.ticket.count("\n")).abs() >= 2 {
    kept = lasting_keys(entries_of(load.ticket), entries_of(typed))
    load.choices.retain((key, _) => kept.has(key))
    load.moistures.retain((key, _) => kept.has(key))
    load.confirmed.retain((key, concern) => kept.has(key) and concern is :dry(_))
    load.has_confirmed_columns = false
  }

  load.ticket = typed
}

fn entries_of(text: Str) -> List<Entry> { ticket.read_unless_too_long(text).entries }

// A line is the same one if the ticket has it as many times as before. A remark that she has
// counted stays counted, since nothing would ask about it again.
fn lasting_keys(before: [Entry], after: [Entry]) -> Set<Text> {
  var kept = Set<Text>()
  for entries in [before, after] {
    for at, entry in entries {
      is_same =
        before.count(it => it.text == entry.text) == after.count(it => it.text == entry.text)
      if is_same or entry.role == :remark { kept.add(lines.key_at(entries, at)) }
    }
  }

  kept
}

fn lines_only_in(text: Str, other: Str) -> Int {
  others = Set.of(other.lines().map(line => squeezed(line)))
  text.lines().count(line => not line.is_blank() and not others.has(squeezed(line)))
}

fn squeezed(text: Str) -> Text { text.words().list().join("") }

test "replacing or emptying a ticket starts another" {
  expect is_another_ticket("No. 1\nColumns\nSAND 100", "No. 2\nColumns\nSAND 101")
  expect is_another_ticket("No. 1\nColumns\nSAND 100", "")
}

test "correcting, adding, removing, joining or splitting lines doesn't" {
  after = each("a 1\nb 5\nc 3", "a 1\nb 2\nc 3\nd 4\ne 5", "c 3", "a 1b 2\nc 3", "a\n1\nb 2\nc 3")
  expect not is_another_ticket("a 1\nb 2\nc 3", after)
}
