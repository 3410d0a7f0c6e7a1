// Edits the box of a day's pour as the page does, with no page.
import ./arrival
import ./draw_helpers { project }
import ./intake
import ./pour { Pour }
import ./truck { Truck }

// The box has `typed` once `piece` has gone into it.
pub fn paste(edit day: Pour, piece: Str, typed: Str) {
  intake.carry_out(edit day, arrival.of(typed, piece, none, day.given, day.log), typed)
}

// The box has each of the texts in turn, and none is known to have been pasted.
pub fn type_in(edit day: Pour, texts: [Text]) {
  for text in texts { paste(edit day, "", text) }
}

// The first truck has this ticket, and 20 gal added on site.
pub fn begun_with(text: Text) -> Pour {
  var day = Pour { given: project() }
  type_in(edit day, [text])
  day.given.load.on_site = "20"
  day
}

pub fn logged_at(day: Pour, number: Int) -> Truck {
  day.log.trucks.get(number) else panic("it should be logged")
}
