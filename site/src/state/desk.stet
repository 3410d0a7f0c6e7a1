// What the page shows: her own truck or an example, and the log. It's all worked out from `given`
// and the saved trucks.
import ../answers { Answers }
import ../examples { Example }
import ../lines { Line }
import ../log_entry { LogEntry, Worked }
import ../offer { Offer }
import ../older_saves
import ../pour
import ../review
import ../ticket
import ../truck
import ./saving

// An example is a scratch copy, so its own limits and labels never mix with her project's. The
// first visit opens on one.
var scratch: (Example, Answers)? = if saving.is_first_visit {
  (Example.wet_sand, Example.wet_sand.answers())
} else {
  none
}

pub live example = @scratch?.0
pub live example_load = @scratch?.1.load
pub live given = @scratch?.1 else saving.own
pub live has_own_ticket = not saving.own.load.ticket.is_blank()

live text = @given.load.ticket
pub live is_too_long = ticket.is_too_long(@text)
pub live reading = ticket.read_unless_too_long(@text)
pub live has_ticket = not @reading.entries.is_empty()
pub live checked = review.of(@reading, @given)
pub live system = @checked.context.system

// Reading every ticket again would hold up each change of truck. Entries are never saved, so they
// can't outlive the rules that they were worked out by.
var last_worked = Map<Int, Worked>()
live worked = log_entry.work_out(saving.log.trucks, @last_worked)
live stored_entries = @worked.map((_, it) => it.entry)

task remember_entries {
  restart on @worked

  @last_worked = @worked
}

task repair_older_saves {
  run while older_saves.need_repair(saving.own, saving.log)

  logged = @stored_entries
  _ = saving.step(it => older_saves.repair(edit it, logged))
}

// Her own truck's entry, which stays while an example is shown.
pub live own_entry = pour.open_place(saving.own, saving.log).map(place => {
  is_shown = @scratch is none and ticket.has_rows(@text)
  if is_shown { return log_entry.of(place, @given, @checked) }
  log_entry.of_truck(place, truck.as_logged(saving.own))
})

pub live open_entry: LogEntry? = if @scratch is none { @own_entry } else { none }
pub live entries = log_entry.in_order(@stored_entries, @own_entry)
pub live own_place = @own_entry?.place
pub live open_place = @open_entry?.place

// Whatever draws another truck's entry with this isn't drawn again at a keystroke.
pub fn entry_of(place: Int) -> LogEntry? {
  if place == @own_place { @own_entry } else { @worked.get(place)?.entry }
}

// The logged trucks that the open one may be.
pub live namesakes: List<LogEntry> = if @given.load.identity.is_in_doubt() {
  places = saving.log.namesakes(@given, @text)
  @entries.filter(
    entry => places.has(entry.place) or entry.place == @given.load.identity.pasted_over()
  )
} else {
  []
}

// An example has no entry, and so is offered nothing.
pub fn offer_for(line: Line) -> Offer? {
  offer.of(line, @checked, @given, try @open_place, @stored_entries)
}

// Changes the truck that's shown, which may be an example.
pub fn change_shown(edit_answers: fn(edit Answers)) {
  if edit @scratch is some((_, copied)) { return edit_answers(edit copied) }
  saving.retry_log()
  saving.change_own(it => edit_answers(edit it))
}

pub fn show_example(chosen: Example) { @scratch = (chosen, chosen.answers()) }

pub fn leave_example() {
  @scratch = none
  if saving.own.typed_in_example.is_empty() { return }
  saving.change_own(it => pour.carry_example_limits(edit it))
}

task leave_example_on_reload {
  if @scratch is none { leave_example() }
}
