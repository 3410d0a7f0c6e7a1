// The four notices that can take a step back. Each is withdrawn once it would take back more than
// it says, and `before` is what it goes back to.
import widgets/toasts
import ../answers { Answers }
import ../intake
import ../pour { Pour }
import ./desk
import ./saving

// She has left a truck, or said that two are the same.
pub action offer_undo(notice: Text, before: Pour) {
  restart if running

  if await toasts.show_with_button(notice, "Undo") { undo(it => it.go_back(before)) }
}

// This text has opened a logged truck.
pub action offer_twin(text: Text, before: Pour) {
  restart if running

  var notice =
    "{desk.own_entry?.name else "That truck"} is already in the log, and is open as you left it."
  if intake.early_water(before) is not none {
    notice += " The water that you had just typed is added."
  }

  if await toasts.show_with_button(notice, "It’s another truck") {
    undo(it => {
      it.go_back(before)
      intake.start_twin(edit it, text)
    })
  }
}

// She has removed a truck, or all of them.
pub action offer_cleared_back(notice: Text, before: Pour, has_emptied_box: Bool) {
  restart if running

  if not await toasts.show_with_button(notice, "Undo") { return }
  if has_emptied_box {
    undo(it => it.go_back(before))
  } else {
    _ = saving.step(it => it.log = before.log)
  }
}

pub action offer_project_back(before: Answers) {
  restart if running

  if await toasts.show_with_button("The limits and remembered labels were cleared.", "Undo") {
    saving.change_own(it => it = Answers {
      ..it,
      project: before.project,
      next_project: before.next_project,
    })

    desk.leave_example()
  }
}

// Undo may open another truck, which the last project's answers mustn't be put back on.
fn undo(change_pour: fn(edit Pour)) {
  offer_project_back.stop()
  _ = saving.step(it => change_pour(edit it))
  desk.leave_example()
}

pub fn withdraw_all() {
  withdraw_about_trucks()
  offer_project_back.stop()
}

pub fn withdraw_about_trucks() {
  offer_undo.stop()
  offer_twin.stop()
  withdraw_cleared()
}

pub fn withdraw_cleared() { offer_cleared_back.stop() }
