// Tells whose ticket has come into the box: the open truck's, the next one's or a logged one's.
import ./answers { Answers, Load }
import ./form
import ./next_truck
import ./pour { Log, Pour }
import ./review
import ./ticket
import ./truck

pub type Arrival = correction | next | logged(number: Int)

// `is_pasted` says that a whole ticket has replaced the box's text. A keystroke that only happens
// to give a logged truck's text is still a correction.
pub fn of(typed: Str, is_pasted: Bool, given: Answers, log: Log) -> Arrival {
  is_next = next_truck.is_started_by(typed, given.load)
  may_be_other = is_next or is_pasted or pour.open_number(given, log) is none
  if may_be_other and logged_with(typed, given, log) is some(number) { return :logged(number) }
  if is_next { :next } else { :correction }
}

// The latest truck with this very text, unless the open one has it.
pub fn logged_with(text: Str, given: Answers, log: Log) -> Int? {
  own_texts: List<Text> = [given.load.ticket] + given.load.erased
  if not ticket.has_rows(text) or own_texts.any(own => next_truck.has_same_text(own, text)) {
    return none
  }

  log.others(given, other => next_truck.has_same_text(other, text)).max()
}

// Water that's typed before a ticket comes is that truck's.
pub fn reopen(edit day: Pour, number: Int, text: Str) {
  early = early_water(day)
  truck.make_way(edit day.given, text)
  day.open(number)
  if early is some(load) { add_water(edit day.given.load, load) }
}

pub fn early_water(day: Pour) -> Load? {
  load = day.given.load
  has_water = not load.in_drum.is_blank() or not load.on_site.is_blank()
  if has_water and pour.open_number(day.given, day.log) is none { load } else { none }
}

// Two trucks with no number can have the very same text.
pub fn take_as_another(edit day: Pour, text: Str) {
  if pour.open_number(day.given, day.log) is none {
    pour.correct(edit day.given, text, day.log)
  } else {
    day.start(text)
  }

  day.given.load.may_be_logged = false
}

// She says that the open ticket is this logged truck's. That takes its text as a correction, along
// with the water and the answers about its lines that she gave while the page was asking.
pub fn take_as_same(edit day: Pour, number: Int) {
  if not day.log.trucks.has(number) or day.given.number == number { return }
  newer = truck.as_logged(day.given).load
  day.drop_open()
  day.open(number)

  edit load = day.given.load
  name = next_truck.printed_number(load.ticket)
  next_truck.correct(edit load, newer.ticket)
  (load.erased, load.last_cut) = ([], none)
  add_water(edit load, newer)
  for key, choice in newer.choices { load.choices[key] = choice }
  for key, figure in newer.moistures {
    // A figure that only comes back to this truck keeps the record that it had here.
    source = newer.source_at(key)
    is_returned = source?.name == name and load.moistures.get(key) == figure
    if not is_returned { load.set_moisture(key, figure, source) }
  }

  if newer.decision is not none { load.decision = newer.decision }
  if not newer.note.is_blank() { load.note = "{load.note}\n{newer.note}".trim() }
  review.drop_lapsed(edit day.given)
}

fn add_water(edit load: Load, more: Load) {
  load.in_drum = form.added_up(load.in_drum, more.in_drum)
  load.on_site = form.added_up(load.on_site, more.on_site)
}
