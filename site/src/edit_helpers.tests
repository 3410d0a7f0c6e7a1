// Edits the box of a day's pour as the page does, with no page.
import ./answers { Answers, Filled, Load }
import ./arrival
import ./draw_helpers { project, reviewed }
import ./intake
import ./lines
import ./pour { Pour }
import ./review { Review }
import ./sample_tickets { unsettled_ticket }
import ./truck { Truck }

// The box has `typed` once `piece` has gone into it.
pub fn paste_in(edit day: Pour, piece: Str, typed: Str) {
  intake.carry_out(edit day, arrival.of(typed, piece, none, day.given, day.log), typed)
}

// The box has each of the texts in turn, and none is known to have been pasted.
pub fn type_in(edit day: Pour, texts: [Text]) {
  for text in texts { paste_in(edit day, "", text) }
}

// The first truck has this ticket, and 20 gal added on site.
pub fn begun_with(text: Text) -> Pour {
  var day = Pour { given: project() }
  type_in(edit day, [text])
  day.given.load.on_site = "20"
  day
}

pub fn logged_at(day: Pour, place: Int) -> Truck {
  day.log.trucks.get(place) else panic("it should be logged")
}

pub fn review_of(load: Load) -> Review {
  reviewed(load.ticket, given: Answers { ..project(), load })
}

// She has typed water, confirmed the columns and answered every question.
pub fn answered(text: Str) -> Load {
  var given = project()
  given.load = Load { ticket: text, in_drum: "2", on_site: "10", has_confirmed_columns: true }
  for line in review_of(given.load).lines {
    if line.is_unrecognized() { lines.choose(edit given, line, :leave_out) }
    if line.ingredient()?.lacks_moisture() == true {
      given.load.moistures[line.key] = Filled { figure: "6" }
    }
  }

  given.load
}

// The open truck's load, once the box has had each of the texts in turn.
pub fn after_edits(take load: Load, texts: [Text]) -> Load {
  var day = Pour { given: Answers { ..project(), load } }
  type_in(edit day, texts)
  day.given.load
}

pub fn is_asked_afresh(load: Load) -> Bool {
  review_of(load).judgment.doubts == [:unrecognized_rows(1), :no_moisture("SAND")]
}

expect review_of(answered(unsettled_ticket)).judgment.allowance == :remaining(12)

pub type FewLines = Int where 1 <= it <= 4

// The ways that she might erase a ticket, or some of it.
pub type Deletion =
  | at_once
  | to_a_space
  | backspace
  | delete_from_the_top
  | keys_then_words
  | lines
  | lines_then_their_ends
  | lines_leaving_blanks
  | table_first
  | half_then_the_rest
  | half
  | half_then_enter
  | typed_over_half
  | all_but_first(FewLines)

// The texts that the box goes through.
pub fn Deletion.done_to(self, text: Text) -> List<Text> {
  ends = List.filled_by(text.size, n => text.size - 1 - n)
  line_ends = ends.filter(at => at == 0 or text[at] == '\n')
  half = Text(text.cut_text("FLY ASH").0)
  match self {
    :at_once => [""]
    :to_a_space => [" ", "", "\n"]
    :backspace => ends.map(at => Text(text[..at]))
    :delete_from_the_top => List.filled_by(text.size, n => Text(text[n + 1..]))
    :keys_then_words => ends
      .filter(at => at > text.size - 9 or at == 0 or text[at].is_space())
      .map(at => Text(text[..at]))
    :lines => line_ends.map(at => Text(text[..at]))
    :lines_then_their_ends =>
      ends.filter(at => line_ends.has(at) or line_ends.has(at - 1)).map(at => Text(text[..at]))
    :lines_leaving_blanks => line_ends.map(at => text[..at] + "\n".repeat(text[at..].count("\n")))
    :table_first => [text.cut_text("Material").0, ""]
    :half_then_the_rest => [half, ""]
    :half => [half]
    :half_then_enter => [half, "{half}\n"]
    :typed_over_half => ["{half}x", ""]
    :all_but_first(count) => [text.lines()[..count].join("\n")]
  }
}

// Where the next ticket lands.
pub type Landing = over | erased(Deletion) | over_a_word | below | above | inside

// The texts that the box goes through, before it has the next ticket alone.
pub fn Landing.on_the_way(self, last: Text, next: Text) -> List<Text> {
  match self {
    :over => []
    :erased(deletion) => deletion.done_to(last)
    :over_a_word => ["hello"]
    :below => ["{last}\n{next}"]
    :above => ["{next}\n{last}"]
    :inside => [last.replace("SAND", "{next}SAND")]
  }
}
