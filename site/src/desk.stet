// The page's state. Everything that's shown is worked out from `given`.
import storage
import widgets/toasts
import ./answers { Answers, Choice, Concern, Decision, Filled, Load, Project, Setting }
import ./arrival { Arrival }
import ./examples { Example }
import ./form
import ./intake
import ./lines { Line }
import ./log_entry { LogEntry, Worked }
import ./moisture { Basis }
import ./offer { Offer }
import ./older_saves
import ./pour { Log, Pour }
import ./review
import ./ticket
import ./truck
import ./units { Number, Unit }

live saved = storage.slot("answers", Answers {}, on.outside_change: withdraw_undo())

// The log is saved apart, so that a keystroke doesn't have to write every truck.
live saved_log = storage.slot("log", Log {}, on.outside_change: withdraw_undo())

// An example is a scratch copy, so its own limits and labels never mix with her project's. The
// first visit opens on one.
var scratch: (Example, Answers)? = if @saved.found is none {
  (Example.wet_sand, Example.wet_sand.answers())
} else {
  none
}

pub live cannot_save = @saved.has_failed or @saved_log.has_failed
pub live is_log_unreadable = @saved_log.is_unreadable

pub live example = @scratch?.0
pub live given = @scratch?.1 else @saved.value
pub live has_own_ticket = not @saved.value.load.ticket.is_blank()

live text = @given.load.ticket
pub live is_too_long = ticket.is_too_long(@text)
pub live pasted = ticket.read_unless_too_long(@text)
pub live has_ticket = not @pasted.entries.is_empty()
pub live checked = review.of(@pasted, @given)
pub live system = @checked.context.system

// Reading every ticket again would hold up each change of truck. Entries are never saved, so they
// can't outlive the rules that they were worked out by.
var last_worked = Map<Int, Worked>()
live worked = log_entry.work_out(@saved_log.value.trucks, @last_worked)
live stored_entries = @worked.map((_, it) => it.entry)

task remember_entries {
  restart on @worked

  @last_worked = @worked
}

task repair_older_saves {
  run while older_saves.need_repair(@saved.value, @saved_log.value)

  logged = @stored_entries
  _ = step(it => older_saves.repair(edit it, logged))
}

// Her own truck's entry, which stays while an example is shown.
live own_entry = pour.open_number(@saved.value, @saved_log.value).map(number => {
  is_shown = @scratch is none and ticket.has_rows(@text)
  if is_shown { return log_entry.of(number, @given, @checked) }
  log_entry.of_truck(number, truck.as_logged(@saved.value))
})

pub live open_entry: LogEntry? = if @scratch is none { @own_entry } else { none }
pub live entries = log_entry.in_order(@stored_entries, @own_entry)
live own_number = @own_entry?.number
pub live open_number = @open_entry?.number

// Whatever draws another truck's entry with this isn't drawn again at a keystroke.
pub fn entry_of(number: Int) -> LogEntry? {
  if number == @own_number { @own_entry } else { @worked.get(number)?.entry }
}

// The logged trucks that the open one may be.
pub live namesakes: List<LogEntry> = if @given.load.identity.is_in_doubt() {
  numbers = @saved_log.value.namesakes(@given, @text)
  @entries.filter(
    entry => numbers.has(entry.number) or entry.number == @given.load.identity.pasted_over()
  )
} else {
  []
}

// An example has no entry, and so is offered nothing.
pub fn offer_for(line: Line) -> Offer? {
  offer.of(line, @checked, @given, try @open_number, @stored_entries)
}

// Whatever she enters is about the ticket as it stands, so it ends a run of erasing.
fn change(edit_answers: fn(edit Answers)) {
  store(it => {
    it.load.erasing.end_run()
    pour.apply(edit it, either => edit_answers(edit either))
    review.drop_lapsed(edit it)
  })
}

fn store(edit_answers: fn(edit Answers)) {
  if edit @scratch is some((_, copied)) { return edit_answers(edit copied) }
  if @saved_log.has_failed {
    @saved_log.change(_ => {})
  }

  @saved.change(it => edit_answers(edit it))
}

pub fn show_example(chosen: Example) { @scratch = (chosen, chosen.answers()) }

pub fn leave_example() {
  @scratch = none
  if @saved.value.typed_in_example.is_empty() { return }
  @saved.change(it => pour.adopt_limits(edit it))
}

task leave_example_on_reload {
  if @scratch is none { leave_example() }
}

// The box has `typed`, now that `piece` has come into it.
pub fn set_ticket(typed: Str, piece: Str) {
  take_in(arrival.of(typed, piece, @scratch?.1.load, @saved.value, @saved_log.value), typed)
}

// Returns false if the browser is to paste it as usual.
pub fn take_paste(clipboard: Str) -> Bool {
  found =
    arrival.of_paste(clipboard, @scratch?.1.load, @saved.value, @saved_log.value) else return false
  take_in(found, clipboard)
  true
}

// Saves what was decided, and tells her if she has left a truck.
fn take_in(found: Arrival, text: Str) {
  match found {
    // An example is no logged truck, whatever its number.
    :example_corrected => store(it => intake.correct_open(edit it, text, Log {}))
    :example_overwritten => store(it => it.load = Load { ticket: text })
    :correction => save_correction(text)
    :next(_) | :doubtful(_) =>
      offer_last_back(move_on(it => intake.carry_out(edit it, found, text)))
    :logged(_) => offer_another_truck(text, move_on(it => intake.carry_out(edit it, found, text)))
  }
}

// This is every keystroke's path, so it leaves the log unwritten.
fn save_correction(typed: Str) {
  if @scratch is not none { leave_example() }
  log = @saved_log.value
  last_number = @saved.value.number
  store(it => intake.correct_open(edit it, typed, log))

  // Bringing the cleared trucks back would now drop this one, or list it twice.
  if @saved.value.number != last_number { offer_cleared_back.stop() }
}

// Takes a step that involves the log, and returns the pour as it was. The log is saved first, so
// that a truck is in it before it leaves the box.
fn step(change_pour: fn(edit Pour)) -> Pour {
  @saved_log.read_again()
  @saved.read_again()
  before = Pour { given: @saved.value, log: @saved_log.value }
  var after = copy before
  change_pour(edit after)
  @saved_log.change(it => it = copy after.log)
  @saved.change(it => it = copy after.given)
  before
}

// Leaves the open truck for another. An earlier Undo would now take back more than it says.
fn move_on(change_pour: fn(edit Pour)) -> Pour {
  withdraw_undo()
  before = step(it => change_pour(edit it))
  leave_example()
  before
}

fn withdraw_undo() {
  withdraw_pour_undo()
  start_project.stop()
}

fn withdraw_pour_undo() {
  offer_pour_back.stop()
  offer_cleared_back.stop()
  offer_another_truck.stop()
}

// Undo may open another truck, which the last project's answers mustn't be put back on.
fn undo(change_pour: fn(edit Pour)) {
  start_project.stop()
  _ = step(it => change_pour(edit it))
  leave_example()
}

pub fn start_next_truck() {
  offer_last_back(move_on(it => intake.start_next(edit it, "")))
}

fn offer_last_back(before: Pour) {
  if truck.has_ticket(before.given.load) {
    offer_pour_back("The last truck is in the log.", before)
  } else if before.given.load != (Load {}) {
    offer_pour_back("What you had typed was cleared.", before)
  }
}

pub fn open_truck(number: Int) { _ = move_on(it => it.open(number)) }

action offer_another_truck(text: Text, before: Pour) {
  restart if running

  var notice =
    "{@own_entry?.name else "That truck"} is already in the log, and is open as you left it."
  if intake.early_water(before) is not none {
    notice += " The water that you had just typed is added."
  }

  if await toasts.show_with_button(notice, "It’s another truck") {
    undo(it => {
      it.go_back(before)
      intake.start_twin(edit it, text)
    })
  }
}

pub fn answer_same_truck(number: Int) {
  before = move_on(it => intake.merge_into(edit it, number))
  offer_pour_back("The logged truck’s ticket was corrected.", before)
}

pub fn answer_another_truck() { change(it => it.load.identity.settle()) }

action offer_pour_back(notice: Text, before: Pour) {
  restart if running

  if await toasts.show_with_button(notice, "Undo") { undo(it => it.go_back(before)) }
}

pub fn remove_truck(number: Int, name: Str) {
  is_open = @own_number == number
  if is_open { withdraw_undo() } else { withdraw_pour_undo() }
  before = step(it => it.remove(number))
  offer_cleared_back("{name} was removed from the log.", before, has_emptied_box: is_open)
}

pub fn start_pour() {
  offer_cleared_back(
    "The log and the box were emptied.",
    move_on(it => it.clear()),
    has_emptied_box: true,
  )
}

action offer_cleared_back(notice: Text, before: Pour, has_emptied_box: Bool) {
  restart if running

  if not await toasts.show_with_button(notice, "Undo") { return }
  if has_emptied_box { undo(it => it.go_back(before)) } else { _ = step(it => it.log = before.log) }
}

pub action start_project() {
  restart if running

  before = copy @saved.value
  @saved.change(it => pour.apply(edit it, either => either.project = Project {}))
  if await toasts.show_with_button("The limits and remembered labels were cleared.", "Undo") {
    @saved.change(it => it = Answers {
      ..it,
      project: before.project,
      next_project: before.next_project,
    })

    leave_example()
  }
}

pub fn set_setting(setting: Setting, typed: Str) {
  change(it => it.project.settings[setting] = typed)
  if @scratch is not none { @saved.change(it => it.typed_in_example[setting] = typed) }
}

pub fn use_project_limits() { store(it => pour.use_project_limits(edit it)) }

pub fn set_counts_supplements(is_on: Bool) { change(it => it.project.counts_supplements = is_on) }

pub fn set_drum_water(typed: Str) { change(it => it.load.in_drum = typed) }

pub fn set_site_water(typed: Str) { change(it => it.load.on_site = typed) }

// Adds whole gallons or liters to the site's water, unless its field can't be read.
pub fn add_site_water(count: Int) {
  so_far = form.read_water(@given.load.on_site) else return
  set_site_water("{so_far + Number(count)}".without_trailing_zeros())
}

pub fn decide(decision: Decision?) {
  store(it => {
    it.load.decision = decision
    it.load.erasing.end_run()
  })
}

pub fn set_note(typed: Str) { store(it => it.load.note = typed) }

pub fn confirm_columns(is_on: Bool) { change(it => it.load.has_confirmed_columns = is_on) }

// None takes a confirmation back.
pub fn confirm(line: Line, concern: Concern?) {
  change(it => if concern is some(confirmed) {
    it.load.confirmed[line.key] = confirmed
  } else {
    _ = it.load.confirmed.swap_remove(line.key)
  })
}

pub fn choose(line: Line, choice: Choice) { change(it => lines.choose(edit it, line, choice)) }

pub fn set_unit(line: Line, unit: Unit) {
  change(it => it.project.units[line.entry.label_key()] = unit)
}

pub fn set_basis(basis: Basis) {
  heading = @pasted.heading else ""
  change(it => it.project.bases[heading] = basis)
}

pub fn set_moisture(line: Line, typed: Str) {
  change(it => it.load.set_moisture(line.key, Filled { figure: typed }))
}

pub fn take_offer(line: Line, taken: Offer) {
  change(it => it.load.set_moisture(line.key, taken.filled()))
}

pub fn set_absorption(line: Line, typed: Str) {
  change(it => it.project.absorptions[line.entry.label_key()] = typed)
}
