// One truck, with all that it's judged by.
import ./answers { Answers, Load, Project }
import ./erasing { Erasing }
import ./review { Review }
import ./ticket

pub data Truck { project: Project, load: Load }

pub fn Truck.answers(self) -> Answers { Answers { project: @project, load: @load } }

pub fn Truck.reviewed(self) -> Review {
  review.of(ticket.read_unless_too_long(@load.ticket), @answers())
}

pub fn has_ticket(load: Load) -> Bool { ticket.has_rows(load.ticket) or load.erasing.had_rows() }

// The truck as the log has it. An emptied or half-erased box still stands for the ticket that was
// in it.
pub fn as_logged(given: Answers) -> Truck {
  text: Text = if ticket.has_rows(given.load.ticket) {
    last_sound_text(given) else given.load.ticket
  } else {
    before_erasing(given)
  }

  Truck { project: given.project, load: Load { ..given.load, ticket: text, erasing: Erasing() } }
}

// The ticket that an emptied or half-erased box stands for.
pub fn before_erasing(given: Answers) -> Text {
  last_sound_text(given)
    else given.load.erasing.latest_first(given.load.ticket)
      .max_by(text => ticket.read(text).row_count())
    else given.load.ticket
}

// Deleting may have corrected a ticket, but not once it has too few rows left to be concrete. This
// is none if nothing was erased, or it never could be.
fn last_sound_text(given: Answers) -> Text? {
  if not given.load.erasing.has_begun() { return none }
  texts = given.load.erasing.latest_first(given.load.ticket)
  rows = ticket.read(try texts.first_where(text => could_be_concrete(text, given))).row_count()
  texts.first_where(text => ticket.read(text).row_count() >= rows)
}

fn could_be_concrete(text: Str, given: Answers) -> Bool {
  doubts = review.of(ticket.read(text), given).judgment.doubts
  not doubts.any(doubt => doubt is :no_cement | :too_little_aggregate | :too_little_water)
}
