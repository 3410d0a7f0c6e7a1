// Tells a correction to a ticket from the next truck's ticket.
import ./answers { Load }
import ./likeness { has_same_number, is_another_ticket, lines_only_in }
import ./ticket
import ./ticket_number

// Emptying the box decides nothing, since the ticket may be on its way back.
pub fn is_started_by(typed: Str, load: Load) -> Bool {
  claim if typed.is_blank() { not result }

  if typed.is_blank() { return false }
  if load.ticket.is_blank() {
    return load.erasing.has_begun() and load.copy_of(typed) is none
  }

  if load.erasing.has_wiped(load.ticket) {
    original = load.erasing.original() else panic("a wiped box had a ticket")
    is_retyped = lines_only_in(typed, load.ticket) < 2
      and ticket_number.plain(typed) == ticket_number.plain(original)
    return ticket.has_rows(typed) and load.copy_of(typed) is none and not is_retyped
  }

  is_another_ticket(load.ticket, typed) or is_pasted_over_remains(typed, load)
}

// What's left of a ticket may have lost its number.
fn is_pasted_over_remains(typed: Str, load: Load) -> Bool {
  last = ticket_number.plain(load.erasing.original() else "") else return false
  next = ticket_number.plain(typed) else return false
  last != next
    and not has_same_number(load.ticket, typed)
    and lines_only_in(typed, load.ticket) >= 2
}
