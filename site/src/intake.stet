// Takes the box's text into the day's trucks, once arrival or the inspector has said whose it is.
import ./answers { Answers, Load }
import ./arrival { Arrival }
import ./correction
import ./erasing
import ./form
import ./likeness
import ./pour { Log, Pour }
import ./review
import ./ticket
import ./ticket_number
import ./truck

pub fn carry_out(edit day: Pour, found: Arrival, text: Str) {
  // A ticket that's in doubt gets no verdict until she says whose it is.
  claim if found is :doubtful(_) { day.given.load.identity.is_in_doubt() }
  claim if found is :next(_) | :doubtful(_) {
    pour.keeps_others(old day.log, day.log, old day.given.place else (old day.log.last_place + 1))
  }

  match found {
    // An example is no part of the day.
    :example_corrected | :example_overwritten => {}
    :correction => correct_open(edit day.given, text, day.log)
    :next(own_part) => {
      start_next(edit day, text)
      day.given.load.identity.set_own_part(own_part)
    }
    :doubtful(own_part) => {
      last = pour.open_place(day.given, day.log)
      start_next(edit day, text)
      day.given.load.identity.ask_about(last)
      day.given.load.identity.set_own_part(own_part)
    }
    :logged(place) => reopen(edit day, place, text)
  }
}

// A ticket that's being erased may be pasted back, so nothing lapses on the way.
pub fn correct_open(edit given: Answers, typed: Str, log: Log) {
  match arrival.asking_after(typed, given, log) {
    :begins => given.load.identity.ask()
    :ends => given.load.identity.settle()
    :stays_as_it_is => {}
  }

  is_erasing = erasing.is_step(given.load.ticket, typed)
  is_retyped = not is_erasing and not likeness.has_same_text(given.load.ticket, typed)
  correction.apply(edit given.load, typed)
  if given.load.identity.own_part is not none { part_from_last(edit given.load, is_retyped) }
  if not is_erasing { review.drop_lapsed(edit given) }
  given.place = pour.open_place(given, log)
}

// Once the last truck's text has gone, it's no part of this one's that could come back.
fn part_from_last(edit load: Load, is_retyped: Bool) {
  is_parted = load.identity.is_alone_in(load.ticket)
  if is_parted { load.erasing.forget() }
  if is_parted or is_retyped { load.identity.set_own_part(none) }
}

// One truck's water and answers must not pass to the next, but the project's limits and labels do.
pub fn start_next(edit day: Pour, text: Str) {
  claim pour.keeps_others(
    old day.log,
    day.log,
    old day.given.place else (old day.log.last_place + 1),
  )
  claim if old day.given.place is some(place) {
    day.log.trucks.get(place) is some(logged)
      and identical(logged.project, old day.given.project)
      and logged.load.on_site == old day.given.load.on_site
      and logged.load.in_drum == old day.given.load.in_drum
  }

  // The new truck has none of that water, and doesn't take that truck's place.
  claim day.given.load.on_site == "" and day.given.load.in_drum == ""
  claim if old day.given.place is some(last) and day.given.place is some(next) { next > last }

  // Nor does it start with any truck's moisture.
  claim day.given.load.moistures.is_empty()

  if not text.is_blank() { make_way(edit day.given, text) }
  day.close()
  correct_open(edit day.given, text, day.log)
}

// Takes back the edits that were only on the way to another ticket: erasing part of this one, or
// pasting that one in beside it.
fn make_way(edit given: Answers, next_text: Str) {
  is_beside = ticket.has_rows(next_text) and given.load.ticket.contains(next_text)
  if is_beside and arrival.is_next_truck(next_text, given.load) {
    rest = given.load.ticket.replace(next_text, "")
    if ticket.has_rows(rest) { return correction.apply(edit given.load, rest.trim_end()) }
  }

  if given.load.erasing.has_begun() { given.load.ticket = truck.before_erasing(given) }
}

// Water that's typed before a ticket comes is that truck's.
fn reopen(edit day: Pour, place: Int, text: Str) {
  early = early_water(day)
  make_way(edit day.given, text)
  day.open(place)
  if early is some(load) { add_water(edit day.given.load, load) }
}

pub fn early_water(day: Pour) -> Load? {
  load = day.given.load
  has_water = not load.in_drum.is_blank() or not load.on_site.is_blank()
  if has_water and pour.open_place(day.given, day.log) is none { load } else { none }
}

// She says that a logged truck's text is another truck's too, as it can be if it has no number.
pub fn start_twin(edit day: Pour, text: Str) {
  if pour.open_place(day.given, day.log) is none {
    correct_open(edit day.given, text, day.log)
  } else {
    start_next(edit day, text)
  }

  day.given.load.identity.settle()
}

// She says that the open ticket is this logged truck's. That takes its text as a correction, along
// with the water and the answers about its lines that she gave while the page was asking.
pub fn merge_into(edit day: Pour, place: Int) {
  if not day.log.trucks.has(place) or day.given.place == place { return }
  newer = truck.as_logged(day.given).load
  day.drop_open()
  day.open(place)

  edit load = day.given.load
  name = ticket_number.as_printed(load.ticket)
  correction.apply(edit load, newer.ticket)
  load.erasing.forget()
  add_water(edit load, newer)
  for key, choice in newer.choices { load.choices[key] = choice }
  for key, filled in newer.moistures {
    // A figure that only comes back to this truck keeps the record that it had here.
    is_returned = filled.source?.name == name and load.moistures.get(key)?.figure == filled.figure
    if not is_returned { load.set_moisture(key, filled) }
  }

  if newer.decision is not none { load.decision = newer.decision }
  if not newer.note.is_blank() { load.note = "{load.note}\n{newer.note}".trim() }
  review.drop_lapsed(edit day.given)
}

fn add_water(edit load: Load, more: Load) {
  load.in_drum = form.added_up(load.in_drum, more.in_drum)
  load.on_site = form.added_up(load.on_site, more.on_site)
}
