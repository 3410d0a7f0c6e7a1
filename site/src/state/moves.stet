// Takes a ticket into the box, goes from truck to truck, and clears trucks or the project.
import ../answers { Load, Project }
import ../arrival { Arrival }
import ../intake
import ../pour { Log, Pour }
import ../truck
import ./desk
import ./notices
import ./saving

// The box has `typed`, now that `piece` has come into it.
pub fn set_ticket(typed: Str, piece: Str) {
  take_in(arrival.of(typed, piece, desk.example_load, saving.own, saving.log), typed)
}

// Returns false if the browser is to paste it as usual.
pub fn take_paste(clipboard: Str) -> Bool {
  found = arrival.of_paste(clipboard, desk.example_load, saving.own, saving.log) else return false
  take_in(found, clipboard)
  true
}

// Saves what was decided, and tells her if she has left a truck.
fn take_in(found: Arrival, text: Str) {
  match found {
    // An example is no logged truck, whatever its number.
    :example_corrected => desk.change_shown(it => intake.correct_open(edit it, text, Log {}))
    :example_overwritten => desk.change_shown(it => it.load = Load { ticket: text })
    :correction => save_correction(text)
    :next(_) | :doubtful(_) =>
      offer_last_back(move_on(it => intake.carry_out(edit it, found, text)))
    :logged(_) => notices.offer_twin(text, move_on(it => intake.carry_out(edit it, found, text)))
  }
}

// This is every keystroke's path, so it leaves the log unwritten.
fn save_correction(typed: Str) {
  if desk.example is not none { desk.leave_example() }
  log = saving.log
  last_place = saving.own.place
  desk.change_shown(it => intake.correct_open(edit it, typed, log))

  // Bringing the cleared trucks back would now drop this one, or list it twice.
  if saving.own.place != last_place { notices.withdraw_cleared() }
}

// Leaves the open truck for another. An earlier Undo would now take back more than it says.
fn move_on(change_pour: fn(edit Pour)) -> Pour {
  notices.withdraw_all()
  before = saving.step(it => change_pour(edit it))
  desk.leave_example()
  before
}

pub fn start_next_truck() {
  offer_last_back(move_on(it => intake.start_next(edit it, "")))
}

fn offer_last_back(before: Pour) {
  if truck.has_ticket(before.given.load) {
    notices.offer_undo("The last truck is in the log.", before)
  } else if before.given.load != (Load {}) {
    notices.offer_undo("What you had typed was cleared.", before)
  }
}

pub fn open_truck(place: Int) { _ = move_on(it => it.open(place)) }

pub fn answer_same_truck(place: Int) {
  before = move_on(it => intake.merge_into(edit it, place))
  notices.offer_undo("The logged truck’s ticket was corrected.", before)
}

pub fn remove_truck(place: Int, name: Str) {
  is_open = desk.own_place == place
  if is_open { notices.withdraw_all() } else { notices.withdraw_about_trucks() }
  before = saving.step(it => it.remove(place))
  notices.offer_cleared_back("{name} was removed from the log.", before, has_emptied_box: is_open)
}

pub fn start_pour() {
  notices.offer_cleared_back(
    "The log and the box were emptied.",
    move_on(it => it.clear()),
    has_emptied_box: true,
  )
}

pub fn start_project() {
  before = copy saving.own
  saving.change_own(it => pour.apply(edit it, either => either.project = Project {}))
  notices.offer_project_back(before)
}
