// Tells a correction to a ticket from the next truck's ticket.
import ./answers { Load }
import ./likeness { has_same_number, has_same_text, is_another_ticket, lines_only_in }
import ./ticket
import ./ticket_number

// Emptying the box decides nothing, since the ticket may be on its way back.
pub fn is_started_by(typed: Str, load: Load) -> Bool {
  claim if typed.is_blank() { not result }

  if typed.is_blank() { return false }
  if load.ticket.is_blank() {
    return not load.erased.is_empty() and copy_of(typed, load) is none
  }

  if is_wiped(load) {
    is_retyped = lines_only_in(typed, load.ticket) < 2
      and ticket_number.plain(typed) == ticket_number.plain(load.erased[0])
    return ticket.has_rows(typed) and copy_of(typed, load) is none and not is_retyped
  }

  is_another_ticket(load.ticket, typed) or is_pasted_over_remains(typed, load)
}

// Whether the box has lost every row of the load's ticket.
pub fn is_wiped(load: Load) -> Bool {
  not load.erased.is_empty()
    and not ticket.has_rows(load.ticket)
    and load.erased.any(text => ticket.has_rows(text))
}

// The load's own ticket, as it last stood, if this has the same text or the same plain number.
pub fn copy_of(text: Str, load: Load) -> Text? {
  known: List<Text> = if load.ticket.is_blank() or is_wiped(load) {
    load.erased
  } else {
    [load.ticket]
  }

  // A number that was typed over the ticket isn't its own.
  known.last_where(own => has_same_text(own, text)) else known.first_where(
    own => has_same_number(own, text) and (own == known[0] or ticket.has_rows(own))
  )
}

// What's left of a ticket may have lost its number.
fn is_pasted_over_remains(typed: Str, load: Load) -> Bool {
  last = ticket_number.plain(load.erased.first() else "") else return false
  next = ticket_number.plain(typed) else return false
  last != next
    and not has_same_number(load.ticket, typed)
    and lines_only_in(typed, load.ticket) >= 2
}
