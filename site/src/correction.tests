// Corrects a ticket that she has answered, and sees which answers last.
import ./draw_helpers { pick, project }
import ./edit_helpers { after_edits, answered, review_of }
import ./lines
import ./sample_tickets { plain_ticket, unsettled_ticket }

const keys = ["a", "7", " ", "\n", ",", ""]

// An empty key is a backspace.
test "a keystroke anywhere loses nothing that she has entered" (place: u16, key: u16) {
  at = Int(place) % unsettled_ticket.size
  typed = pick(keys, key)
  text =
    unsettled_ticket[..at] + typed + unsettled_ticket[at + if typed.is_empty() { 1 } else { 0 }..]
  load = answered(unsettled_ticket)
  expect Load { ..after_edits(load, [text]), erasing: load.erasing }
    == Load { ..load, ticket: text }
}

test "cutting out lines or pasting more keeps the water, and the answers about other lines" (
  place: u16,
  is_cut: Bool,
) {
  var all: List<Text> = unsettled_ticket.lines().map(line => Text(line))
  if is_cut {
    all.remove_range(5, 8)
  } else {
    all.insert(Int(place) % (all.size + 1), "RETARDER  9 oz  9 oz\nFIBER  15 lb  15 lb")
  }

  load = answered(unsettled_ticket)
  corrected = after_edits(load, [all.join("\n")])
  expect (corrected.in_drum, corrected.on_site) == ("2", "10")
  expect corrected.choices == load.choices and corrected.moistures == load.moistures
}

test "a remark that she has counted stays counted when it's cut out and put back" {
  text = "{plain_ticket}\nTrim water: 5 gal\nSigned: Sam"
  var given = project()
  given.load.ticket = text
  lines.choose(edit given, review_of(given.load).lines[8], :count_as(:added_water))
  expect review_of(after_edits(given.load, [plain_ticket, text])).judgment.allowance
    == :remaining(19)
}

test "two lines are enough for her to be asked about the columns again" {
  expect not after_edits(answered(unsettled_ticket), [
    "{unsettled_ticket}\na\nb",
  ]).has_confirmed_columns
}
