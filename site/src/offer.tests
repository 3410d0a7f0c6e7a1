import ./answers { Load }
import ./draw_helpers { project }
import ./sample_tickets { numbered, ticket_a, ticket_c }
import ./truck { Truck }
import ./units { Number }

const sand = 4

fn truck_with(text: Text) -> Truck {
  Truck { project: project().project, load: Load { ticket: text } }
}

fn sand_key(of_truck: Truck) -> Text { of_truck.reviewed().lines[sand].key }

fn with_typed(text: Text, typed: Text) -> Truck {
  var found = truck_with(text)
  found.load.moistures[sand_key(found)] = Filled { figure: typed }
  found
}

fn with_sand_as(label: Str, text: Str) -> Truck {
  var found = truck_with(text.replace("SAND      ", label + " ".repeat(10 - label.char_count())))
  found.load.choices[sand_key(found)] = :count_as(:sand)
  found
}

// What's offered for a row of the last of these trucks. The log is in no particular order.
fn offered(trucks: [Truck], row: Size = sand) -> Text? {
  logged = List.filled_by(trucks.size, at => log_entry.of_truck(at + 1, trucks[at])).reversed()
  open = trucks[trucks.size - 1]
  checked = open.reviewed()
  found = try of(checked.lines[row], checked, open.answers(), trucks.size, logged)
  "{found.content} from {found.name}"
}

fn offered_after(texts: [Text]) -> Text? { offered(texts.map(text => truck_with(text))) }

fn as_free(text: Str) -> Text { text.replace("Total moisture", "Free moisture ") }

fn as_unnamed(text: Str) -> Text { text.replace("Total moisture", "Moisture      ") }

test "the latest usable figure is offered, printed or typed, under its truck's name in the log" {
  (first, open) = (truck_with(ticket_a), truck_with(ticket_c))
  blank = numbered(1043).replace("6.0%", "    ")
  expect offered([first, with_typed(blank, " 4,5 %"), open]) == "4.500 from 1043"
  expect offered([first, with_typed(blank, each("", "x", "41", "-1")), open]) == "6.000 from 1042"
  expect offered_after([ticket_a, numbered(1043).replace("6.0%", "60 %"), ticket_c])
    == "6.000 from 1042"
  expect offered_after([ticket_a, ticket_a.replace("Ticket 1042", ""), ticket_c])
    == "6.000 from Load 2"
}

test "it's only offered where the page asks, and the field is blank" {
  first = truck_with(ticket_a)
  expect offered([first, with_typed(ticket_c, " ")]) == "6.000 from 1042"
  expect offered([first, with_typed(ticket_c, each("5", "x"))]) is none
  expect offered_after([ticket_a, numbered(1044).replace("6.0%", "60 %")]) == "6.000 from 1042"
  expect offered([first, truck_with(numbered(1044))], row: each(0..8)) is none
}

test "a truck needs no verdict or absorption to offer its moisture" {
  expect offered_after([ticket_a.replace("1.5%", ""), ticket_c]) == "6.000 from 1042"
}

test "capitals are ignored, in any alphabet, but no other difference" {
  first = with_sand_as("SABLE LAVÉ", ticket_a)
  expect offered([first, with_sand_as("Sable lavé", ticket_c)]) == "6.000 from 1042"
  expect offered([first, with_sand_as("SABLE", ticket_c)]) is none
}

test "total and free moisture never stand in for each other" {
  free = as_free(numbered(1043)).replace("6.0%", "4.5%")
  expect offered_after([free, ticket_c]) is none
  expect offered_after([ticket_a, as_free(ticket_c)]) is none
  expect offered_after([ticket_a, free, ticket_c]) == "6.000 from 1042"
  expect offered_after([free, ticket_a, as_free(ticket_c)]) == "4.500 from 1043"
}

test "a moisture that isn't named total or free waits until she has said which it is" {
  var first = truck_with(as_unnamed(ticket_a)), open = truck_with(as_unnamed(ticket_c))
  heading = open.reviewed().lines[1].entry.text
  expect offered([first, truck_with(ticket_c)]) is none
  first.project.bases[heading] = :total
  expect offered([first, open]) is none
  open.project.bases[heading] = :total
  expect offered([first, open]) == "6.000 from 1042"
}

test "a figure that would be drier than oven-dry on this truck is passed over" {
  dry = as_free(numbered(1043)).replace("6.0%", "-2 %").replace("1.5%", "3.0%")
  expect offered_after([as_free(ticket_a), dry, as_free(ticket_c)]) == "6.000 from 1042"
  expect offered_after([dry, as_free(ticket_c).replace("1.5%", "2.0%")]) == "-2.000 from 1043"
}

test "a row that isn't counted as sand or stone offers nothing" {
  var first = truck_with(ticket_a)
  first.load.choices[sand_key(first)] = each(:leave_out, :count_as(:dry_additive))
  expect offered([first, truck_with(ticket_c)]) is none
}

test "rows with no label don't match" {
  trucks = [ticket_a, ticket_c].map(text => with_sand_as("", text))
  expect trucks.map(one => one.reviewed().items[2].lacks_moisture()) == [false, true]
  expect offered(trucks) is none
}

test "a figure from assumed columns waits until she has confirmed them" {
  var first = truck_with(ticket_a.replace(ticket_a.lines()[1], "Mix 4000"))
  first.project.bases[""] = :total
  expect offered([first, truck_with(ticket_c)]) is none
  first.load.has_confirmed_columns = true
  expect offered([first, truck_with(ticket_c)]) == "6.000 from 1042"
}

test "of two rows with one label, the wetter is offered" {
  (second, wetter) = each(("4.0%", "6.000"), ("7.0%", "7.000"))
  var first =
    truck_with("{ticket_a}\nSand        1,000 lb    1,000 lb    {second}             1.5%")
  first.load.choices[first.reviewed().lines[8].key] = :count_as(:sand)
  expect offered([first, truck_with(ticket_c)]) == "{wetter} from 1042"
}

test "every figure reads back from the field as itself" {
  for thousandths in -10_000..=40_000 {
    content = FreeContent.of(Number.units(thousandths)) else panic("it's in range")
    expect wetness.read_moisture(
      Offer { content, basis: :free, place: 1, name: "" }.filled().figure,
      -10,
    ) == content
  }
}

test "a taken figure has no remark while a printed one comes first, or it's out of range" {
  fields = each(("-2 %", "6", "3", "1"), ("    ", "-2", "1", "3"))
  (printed, figure, absorption_if_unused, absorption_if_used) = fields
  var open = truck_with(as_free(ticket_a).replace("6.0%             1.5%", printed))
  open.load.set_moisture(sand_key(open), Filled {
    figure,
    source: Source { name: "1040", basis: :free },
  })

  open.project.absorptions["sand"] = absorption_if_used
  expect log_entry.of_truck(2, open).remarks == ["SAND moisture from 1040."]
  open.project.absorptions["sand"] = absorption_if_unused
  expect log_entry.of_truck(2, open).remarks == []
}
