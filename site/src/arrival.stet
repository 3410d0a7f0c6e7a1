// Tells whose ticket has come into the box: the open truck's, the next one's or a logged one's.
import ./answers { Answers, Load }
import ./correction
import ./erasing
import ./form
import ./identity
import ./likeness
import ./next_truck
import ./pour { Log, Pour }
import ./review
import ./ticket
import ./ticket_number
import ./truck

// A `doubtful` ticket could be the open truck's or the next one's.
pub type Arrival = correction | next | doubtful | logged(number: Int)

pub fn is_whole_ticket(text: Str) -> Bool {
  text.lines().count(line => not line.is_blank()) >= 3 and ticket.has_rows(text)
}

// The box has `typed`, now that `pasted` has come into it in one piece. A keystroke that only
// happens to give a logged truck's text is still a correction.
pub fn of(typed: Str, pasted: Str, given: Answers, log: Log) -> Arrival {
  // A whole ticket never goes to the open truck unasked, unless that truck has had its very text.
  claim if result == :correction
      and is_whole_ticket(pasted)
      and pour.open_number(given, log) is not none {
    known = [
      given.load.ticket,
      given.load.identity.own_part else "",
      truck.as_logged(given).load.ticket,
    ] + given.load.erasing.texts
    known.any(text => likeness.has_same_text(text, typed) or likeness.has_same_text(text, pasted))
  }

  // Anything less is never asked about in this way.
  claim if result == :doubtful { is_whole_ticket(pasted) }

  if is_parting(typed, pasted, given.load) { return :correction }
  is_next = next_truck.is_started_by(typed, given.load)
  is_alone = likeness.has_same_text(typed, pasted)
  may_be_other = is_next or is_alone or pour.open_number(given, log) is none
  if may_be_other and logged_with(typed, given, log) is some(number) { return :logged(number) }
  if is_next { return :next }
  if not would_replace(typed, pasted, given, log) { return :correction }
  last = truck.as_logged(given).load.ticket
  if is_alone and likeness.has_other_plain_number(last, typed) { :next } else { :doubtful }
}

// Whether she's clearing the last truck's text from around the ticket that she pasted. That truck
// is in the log already.
fn is_parting(typed: Str, pasted: Str, load: Load) -> Bool {
  if load.identity.own_part is none { return false }
  if is_whole_ticket(pasted) {
    load.identity.is_alone_in(typed)
  } else {
    erasing.is_step(load.ticket, typed)
  }
}

// Whether taking this as a correction would put another text in place of the open truck's ticket.
pub fn would_replace(typed: Str, pasted: Str, given: Answers, log: Log) -> Bool {
  if not is_whole_ticket(pasted) or pour.open_number(given, log) is none { return false }
  load = given.load
  logged = truck.as_logged(given).load.ticket
  own: List<Text> = [load.ticket, logged]
  if own.any(text => likeness.has_same_text(text, typed) or likeness.has_same_text(text, pasted)) {
    return false
  }

  // A ticket that's pasted over one that's still there isn't coming back from being cut out.
  if ticket.has_rows(load.ticket) and likeness.has_same_text(typed, pasted) { return true }
  not load.erasing.may_come_back(typed, logged)
}

// Leaves the open truck in the log, and gives the box's text to a new one. If that's in doubt, it
// gets no verdict until she says whose it is.
pub fn start(edit day: Pour, typed: Str, pasted: Str, is_doubtful: Bool) {
  claim if is_doubtful { day.given.load.identity.is_in_doubt() }
  claim pour.keeps_others(
    old day.log,
    day.log,
    old day.given.number else (old day.log.last_number + 1),
  )

  last = pour.open_number(day.given, day.log)
  day.start(typed)
  edit load = day.given.load
  if is_doubtful { load.identity.ask_about(last) }
  if is_whole_ticket(pasted) and not likeness.has_same_text(typed, pasted) {
    load.identity.set_own_part(identity.Part.of(pasted))
  }
}

// The latest truck with this very text, unless the open one has it.
pub fn logged_with(text: Str, given: Answers, log: Log) -> Int? {
  if not ticket.has_rows(text) { return none }
  if likeness.has_same_text(given.load.ticket, text) or given.load.erasing.had_text(text) {
    return none
  }

  log.others(given, other => likeness.has_same_text(other, text)).max()
}

// Water that's typed before a ticket comes is that truck's.
pub fn reopen(edit day: Pour, number: Int, text: Str) {
  early = early_water(day)
  truck.make_way(edit day.given, text)
  day.open(number)
  if early is some(load) { add_water(edit day.given.load, load) }
}

pub fn early_water(day: Pour) -> Load? {
  load = day.given.load
  has_water = not load.in_drum.is_blank() or not load.on_site.is_blank()
  if has_water and pour.open_number(day.given, day.log) is none { load } else { none }
}

// Two trucks with no number can have the very same text.
pub fn take_as_another(edit day: Pour, text: Str) {
  if pour.open_number(day.given, day.log) is none {
    pour.correct(edit day.given, text, day.log)
  } else {
    day.start(text)
  }

  day.given.load.identity.settle()
}

// She says that the open ticket is this logged truck's. That takes its text as a correction, along
// with the water and the answers about its lines that she gave while the page was asking.
pub fn take_as_same(edit day: Pour, number: Int) {
  if not day.log.trucks.has(number) or day.given.number == number { return }
  newer = truck.as_logged(day.given).load
  day.drop_open()
  day.open(number)

  edit load = day.given.load
  name = ticket_number.as_printed(load.ticket)
  correction.apply(edit load, newer.ticket)
  load.erasing.forget()
  add_water(edit load, newer)
  for key, choice in newer.choices { load.choices[key] = choice }
  for key, filled in newer.moistures {
    // A figure that only comes back to this truck keeps the record that it had here.
    is_returned = filled.source?.name == name and load.moistures.get(key)?.figure == filled.figure
    if not is_returned { load.set_moisture(key, filled) }
  }

  if newer.decision is not none { load.decision = newer.decision }
  if not newer.note.is_blank() { load.note = "{load.note}\n{newer.note}".trim() }
  review.drop_lapsed(edit day.given)
}

fn add_water(edit load: Load, more: Load) {
  load.in_drum = form.added_up(load.in_drum, more.in_drum)
  load.on_site = form.added_up(load.on_site, more.on_site)
}
