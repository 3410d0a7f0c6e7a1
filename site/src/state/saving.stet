// Keeps her own truck, her project and the log in the browser, the same in every tab.
import storage
import ../answers { Answers }
import ../pour { Log, Pour }
import ./notices

live saved = storage.slot("answers", Answers {}, on.outside_change: notices.withdraw_all())

// The log is saved apart, so that a keystroke doesn't have to write every truck.
live saved_log = storage.slot("log", Log {}, on.outside_change: notices.withdraw_all())

pub live own = @saved.value
pub live log = @saved_log.value
pub live is_first_visit = @saved.found is none
pub live has_failed = @saved.has_failed or @saved_log.has_failed
pub live is_log_unreadable = @saved_log.is_unreadable

pub fn change_own(edit_answers: fn(edit Answers)) { @saved.change(it => edit_answers(edit it)) }

// Saves the log again, if that failed the last time.
pub fn retry_log() {
  if @saved_log.has_failed {
    @saved_log.change(_ => {})
  }
}

// Takes a step that involves the log, and returns the pour as it was. The log is saved first, so
// that a truck is in it before it leaves the box.
pub fn step(change_pour: fn(edit Pour)) -> Pour {
  @saved_log.read_again()
  @saved.read_again()
  before = Pour { given: @saved.value, log: @saved_log.value }
  var after = copy before
  change_pour(edit after)
  @saved_log.change(it => it = copy after.log)
  @saved.change(it => it = copy after.given)
  before
}
