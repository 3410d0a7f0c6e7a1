// Tells a correction to a ticket from the next truck's ticket.

// Typing changes one line at a time. Two tickets from one plant share many lines, but never all
// but one, since the ticket's number and the actual weights both change.
pub fn is_another_ticket(before: Str, after: Str) -> Bool {
  lines_only_in(before, after) >= 2 and (after.is_blank() or lines_only_in(after, before) >= 2)
}

fn lines_only_in(text: Str, other: Str) -> Int {
  others = Set.of(other.lines().map(line => squeezed(line)))
  text.lines().count(line => not line.is_blank() and not others.has(squeezed(line)))
}

fn squeezed(text: Str) -> Text { text.words().list().join("") }

test "replacing or emptying a ticket starts another" {
  expect is_another_ticket("No. 1\nColumns\nSAND 100", "No. 2\nColumns\nSAND 101")
  expect is_another_ticket("No. 1\nColumns\nSAND 100", "")
}

test "correcting, adding, removing, joining or splitting lines doesn't" {
  after = each("a 1\nb 5\nc 3", "a 1\nb 2\nc 3\nd 4\ne 5", "c 3", "a 1b 2\nc 3", "a\n1\nb 2\nc 3")
  expect not is_another_ticket("a 1\nb 2\nc 3", after)
}
