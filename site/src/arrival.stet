// Decides whose ticket has come into the box: an example's, the open truck's, the next one's or a
// logged one's. Nothing here changes anything, and intake carries out what's decided.
import ./answers { Answers, Load }
import ./erasing
import ./identity { Part }
import ./likeness { has_same_text, lines_only_in }
import ./pour { Log }
import ./ticket
import ./ticket_number
import ./truck

// A `doubtful` ticket could be the open truck's or the next one's. Either has an `own_part` if it
// was pasted among the open truck's text. An example that's overwritten loses its answers too.
pub type Arrival =
  | example_corrected
  | example_overwritten
  | correction
  | next(own_part: Part?)
  | doubtful(own_part: Part?)
  | logged(place: Int)

// The box has `typed`, now that `piece` has come into it at once, by a key, a paste or a drop.
// `example` is the one that's shown, if any, and `given` is her own truck.
pub fn of(typed: Str, piece: Str, example: Load?, given: Answers, log: Log) -> Arrival {
  // A whole ticket never goes to the open truck unasked, unless that truck has had its very text.
  claim if result == :correction
      and example is none
      and is_whole_ticket(piece)
      and pour.open_place(given, log) is not none {
    has_had(given, typed) or has_had(given, piece)
  }

  // Anything less is never asked about in this way.
  claim if result is :doubtful(_) {
    is_whole_ticket(if example is none { piece } else { typed })
  }

  match example {
    some(shown) => in_example(typed, shown, given, log)
    none => in_own_box(typed, piece, given, log)
  }
}

// Decides a paste before it goes in, if it's to take the whole box, and is otherwise none. A ticket
// that's pasted into an example is hers, wherever the caret was. An emptied box may only be getting
// the example back.
pub fn of_paste(clipboard: Str, example: Load?, given: Answers, log: Log) -> Arrival? {
  if (try example).ticket.is_blank() or not is_more_than_a_note(clipboard) { return none }
  out_of_example(clipboard, given, log)
}

spec fn has_had(given: Answers, text: Str) -> Bool {
  load = given.load
  known = [load.ticket, load.identity.own_part else "", truck.as_logged(given).load.ticket]
  (known + load.erasing.texts).any(own => has_same_text(own, text))
}

// What has to be asked about before it can take the place of a truck's ticket.
fn is_whole_ticket(text: Str) -> Bool {
  text.lines().count(line => not line.is_blank()) >= 3 and ticket.has_rows(text)
}

// What's enough to leave an example. That's less than a whole ticket: it needs no row, and blank
// lines inside it count.
fn is_more_than_a_note(text: Str) -> Bool { text.trim().lines().size >= 3 }

// A keystroke that only happens to give a logged truck's text is still a correction.
fn in_own_box(typed: Str, piece: Str, given: Answers, log: Log) -> Arrival {
  if is_parting(typed, piece, given.load) { return :correction }
  is_next = is_next_truck(typed, given.load)
  is_alone = has_same_text(typed, piece)
  may_be_other = is_next or is_alone or pour.open_place(given, log) is none
  if may_be_other and logged_with(typed, given, log) is some(place) { return :logged(place) }
  if not is_next and not would_replace(typed, piece, given, log) { return :correction }

  own_part = if not is_alone and is_whole_ticket(piece) { Part.of(piece) } else { none }
  is_plainly_next = is_next
    or (is_alone and likeness.has_other_plain_number(truck.as_logged(given).load.ticket, typed))
  if is_plainly_next { :next(own_part) } else { :doubtful(own_part) }
}

// What would start the next truck, if the example were one, leaves it.
fn in_example(typed: Str, shown: Load, given: Answers, log: Log) -> Arrival {
  is_emptied = shown.ticket.is_blank()
  is_retyping = not is_emptied and not ticket.has_rows(shown.ticket)
  if is_retyping or not is_next_truck(typed, shown) { return :example_corrected }

  // A few words in an example's emptied box mustn't cost her the truck that she has.
  if is_emptied and not is_more_than_a_note(typed) and given.load != (Load {}) {
    return :example_overwritten
  }

  out_of_example(typed, given, log)
}

// She couldn't see her own truck, so only its own text or number makes this a correction of it.
fn out_of_example(text: Str, given: Answers, log: Log) -> Arrival {
  if logged_with(text, given, log) is some(place) { return :logged(place) }
  if given.load.copy_of(text) is none { return :next(none) }
  if would_replace(text, text, given, log) { :doubtful(none) } else { :correction }
}

// Whether she's clearing the last truck's text from around the ticket that she pasted. That truck
// is in the log already.
fn is_parting(typed: Str, piece: Str, load: Load) -> Bool {
  if load.identity.own_part is none { return false }
  if is_whole_ticket(piece) {
    load.identity.is_alone_in(typed)
  } else {
    erasing.is_step(load.ticket, typed)
  }
}

// Whether the text alone shows another truck, however it came into the box. Emptying the box
// decides nothing, since the ticket may be on its way back.
pub fn is_next_truck(typed: Str, load: Load) -> Bool {
  claim if typed.is_blank() { not result }

  if typed.is_blank() { return false }
  if load.ticket.is_blank() {
    return load.erasing.has_begun() and load.copy_of(typed) is none
  }

  original = load.erasing.original() else ""
  if load.erasing.has_wiped(load.ticket) {
    is_retyped = lines_only_in(typed, load.ticket) < 2
      and ticket_number.plain(typed) == ticket_number.plain(original)
    return ticket.has_rows(typed) and load.copy_of(typed) is none and not is_retyped
  }

  likeness.is_another_ticket(load.ticket, typed)
    or is_pasted_over_remains(typed, load.ticket, original)
}

// What's left of a ticket may have lost its number.
fn is_pasted_over_remains(typed: Str, remains: Str, original: Str) -> Bool {
  last = ticket_number.plain(original) else return false
  next = ticket_number.plain(typed) else return false
  last != next
    and not likeness.has_same_number(remains, typed)
    and lines_only_in(typed, remains) >= 2
}

// The latest truck with this very text, unless the open one has it.
fn logged_with(text: Str, given: Answers, log: Log) -> Int? {
  if not ticket.has_rows(text) { return none }
  if has_same_text(given.load.ticket, text) or given.load.erasing.had_text(text) { return none }
  log.others(given, other => has_same_text(other, text)).max()
}

// Whether taking this as a correction would put another text in place of the open truck's ticket.
fn would_replace(typed: Str, piece: Str, given: Answers, log: Log) -> Bool {
  if not is_whole_ticket(piece) or pour.open_place(given, log) is none { return false }
  load = given.load
  logged = truck.as_logged(given).load.ticket
  own: List<Text> = [load.ticket, logged]
  if own.any(text => has_same_text(text, typed) or has_same_text(text, piece)) { return false }

  // A ticket that's pasted over one that's still there isn't coming back from being cut out.
  if ticket.has_rows(load.ticket) and has_same_text(typed, piece) { return true }
  not load.erasing.may_come_back(typed, logged)
}

// What becomes of the question "same truck or another?".
pub type Asking = begins | ends | stays_as_it_is

// Any truck may get a logged one's number, as it starts or by a correction. `given` is about to get
// this text. Another number ends the question, unless that's about where the ticket was pasted, or
// the number is only being erased.
pub fn asking_after(typed: Str, given: Answers, log: Log) -> Asking {
  has_new_number = ticket_number.plain(typed) is not none
    and (pour.open_place(given, log) is none or given.load.copy_of(typed) is none)
  if not has_new_number or not ticket.has_rows(typed) { return :stays_as_it_is }
  if not log.namesakes(given, typed).is_empty() { return :begins }
  may_still_be_logged =
    given.load.identity.pasted_over() is not none or erasing.is_step(given.load.ticket, typed)
  if may_still_be_logged { :stays_as_it_is } else { :ends }
}
