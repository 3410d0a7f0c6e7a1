import ./edit_helpers { begun_with, logged_at, type_in }
import ./intake
import ./lines
import ./sample_tickets { reprint, ticket_a, ticket_b, ticket_c }
import ./ticket

test "text with no row is never logged, and takes no place" {
  var day = begun_with("hello")
  intake.start_next(edit day, "")
  type_in(edit day, [ticket_a])
  expect day.log == (Log {}) and day.given.place == 1
}

test "a label that she explains goes to the open truck and to later ones, and to no other" {
  cryptic = ticket_a.replace("FLY ASH", "ASH-2  ")
  var day = begun_with(cryptic)
  intake.start_next(edit day, cryptic.replace("1042", "1043"))
  day.open(1)
  line = truck.as_logged(day.given).reviewed().lines[3]
  apply(edit day.given, it => lines.choose(edit it, line, :count_as(:supplement)))
  intake.start_next(edit day, cryptic.replace("1042", "1044"))
  day.close()
  expect [1, 2, 3].map(place => logged_at(day, place).reviewed().judgment.allowance)
    == [:remaining(4), none, :remaining(24)]
}

test "going back restores the trucks, and leaves the project as it is" {
  before = begun_with(ticket_a)
  var day = copy before
  intake.start_next(edit day, ticket_b)
  apply(edit day.given, it => it.project.settings[:max_ratio] = "0.5")
  day.go_back(before)
  expect day.log == before.log and truck.as_logged(day.given) == truck.as_logged(before.given)
  expect day.given.project_to_come().typed(:max_ratio) == "0.5"
}

test "starting a truck with some rows of the last takes none from it" {
  var day = begun_with(ticket_a)
  intake.start_next(edit day, ticket_a.lines()[1..5].join("\n"))
  expect logged_at(day, 1).load.ticket == ticket_a
}

type Edit = whole(u8) | below(u8) | cut_end(u16) | cut_start(u16) | empty | word

fn Edit.applied_to(self, box: Str) -> Text {
  tickets: List<Text> = [ticket_a, ticket_b, ticket_c, reprint]
  match self {
    :whole(draw) => tickets[draw % 4]
    :below(draw) => "{box}\n{tickets[draw % 4]}"
    :cut_end(draw) => box[..Int(draw) % (box.size + 1)]
    :cut_start(draw) => box[Int(draw) % (box.size + 1)..]
    :empty => ""
    :word => "hello"
  }
}

test "no editing drops an entry, leaves one without rows, or loses a truck's water" (
  all: [Edit; 8],
) {
  var day = begun_with(ticket_a), count = 1
  for one in all {
    type_in(edit day, [one.applied_to(day.given.load.ticket)])
    var closed = copy day
    closed.close()
    expect closed.log.trucks.size >= count
    count = closed.log.trucks.size
    expect closed.log.trucks.all((place, logged) => {
      ticket.has_rows(logged.load.ticket) and (logged.load.on_site == "20") == (place == 1)
    })
  }
}
