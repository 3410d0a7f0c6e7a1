// Compares two tickets' texts, by their lines and by their numbers.
import ./ticket_number
import ./words { squeezed }

pub fn has_same_text(one: Str, other: Str) -> Bool { squeezed(one) == squeezed(other) }

pub fn has_same_number(before: Str, after: Str) -> Bool {
  ticket_number.plain(before) is some(number) and ticket_number.plain(after) == number
}

pub fn has_other_plain_number(before: Str, after: Str) -> Bool {
  (ticket_number.plain(before), ticket_number.plain(after)) is (some(last), some(next))
    and last != next
}

// Typing changes one line at a time. Two tickets from one plant share many lines, and can share all
// but the one with their number. A ticket that keeps its number is the same one, however it's
// tidied.
pub fn is_another_ticket(before: Str, after: Str) -> Bool {
  if has_same_number(before, after) { return false }
  has_other_digits(before, after)
    or (lines_only_in(before, after) >= 2 and lines_only_in(after, before) >= 2)
}

// Typing or erasing a digit changes a number's length, unless that's its only digit.
fn has_other_digits(before: Str, after: Str) -> Bool {
  (some(last), some(next)) =
    (ticket_number.first_digits(before), ticket_number.first_digits(after)) else return false
  last != next and last.size == next.size > 1
}

pub fn lines_only_in(text: Str, other: Str) -> Int {
  others = Set.of(other.lines().map(line => squeezed(line)))
  text.lines().count(line => not line.is_blank() and not others.has(squeezed(line)))
}
