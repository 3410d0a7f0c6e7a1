import ./draw_helpers { project }
import ./lines
import ./next_truck { Way, edits }
import ./pour_helpers { ticket_a, ticket_b, ticket_c }

// This follows desk.set_ticket.
fn Pour.type_in(edit self, texts: [Text]) {
  for text in texts {
    if next_truck.is_started_by(text, @given.load) {
      @start(text)
    } else {
      correct(edit @given, text, @log)
    }
  }
}

fn begun_with(text: Text) -> Pour {
  var day = Pour { given: project() }
  day.type_in([text])
  day.given.load.on_site = "20"
  day
}

fn Pour.logged(self, number: Int) -> Truck {
  @log.trucks.get(number) else panic("it should be logged")
}

test "however the next truck starts, the last keeps its ticket and its water" (way: Way) {
  var day = begun_with(ticket_a)
  day.type_in(edits(way, ticket_a, ticket_b))
  expect day.logged(1).load == Load { ticket: ticket_a, on_site: "20" }
  expect (day.given.number, day.given.load.ticket, day.given.load.on_site) == (2, ticket_b, "")
}

test "it keeps its answers too, whatever took its ticket's place in the box" {
  var day = begun_with(ticket_c)
  day.given.load.moistures[truck.as_logged(day.given).reviewed().lines[4].key] = "6"
  before = truck.as_logged(day.given)
  expect before.reviewed().judgment.allowance == :remaining(4)

  backspaced = edits(:backspace_then_paste, ticket_c, "")
  ways: List<List<Text>> = [[], [""], ["h", "he", "hello", ""], [ticket_c.repeat(100)], backspaced]
  day.type_in(each(ways))
  expect truck.as_logged(day.given) == before
  day.type_in([ticket_b])
  expect day.logged(1) == before
}

test "a ticket that was corrected by shortening it is logged as corrected" {
  var day = begun_with("{ticket_a}\nXYZ 50 gal")
  ways: List<List<Text>> = [[], [""], ["h", "he", ""]]
  day.type_in([ticket_a] + each(ways) + [ticket_b])
  expect day.logged(1).load.ticket == ticket_a
}

test "text with no row is never logged, and takes no number" {
  var day = begun_with("hello")
  day.start("")
  day.type_in([ticket_a])
  expect day.log == (Log {}) and day.given.number == 1
}

test "a label that she explains goes to the open truck and to later ones, and to no other" {
  cryptic = ticket_a.replace("FLY ASH", "ASH-2  ")
  var day = begun_with(cryptic)
  day.start(cryptic.replace("1042", "1043"))
  day.open(1)
  line = truck.as_logged(day.given).reviewed().lines[3]
  apply(edit day.given, it => lines.choose(edit it, line, :count_as(:supplement)))
  day.start(cryptic.replace("1042", "1044"))
  day.close()
  expect [1, 2, 3].map(number => day.logged(number).reviewed().judgment.allowance)
    == [:remaining(4), none, :remaining(24)]
}

test "going back restores the trucks, and leaves the project as it is" {
  before = begun_with(ticket_a)
  var day = copy before
  day.start(ticket_b)
  apply(edit day.given, it => it.project.settings[:max_ratio] = "0.5")
  day.go_back(before)
  expect day.log == before.log and truck.as_logged(day.given) == truck.as_logged(before.given)
  expect day.given.project_to_come().typed(:max_ratio) == "0.5"
}

test "starting a truck with some rows of the last takes none from it" {
  var day = begun_with(ticket_a)
  day.start(ticket_a.lines()[1..5].join("\n"))
  expect day.logged(1).load.ticket == ticket_a
}
