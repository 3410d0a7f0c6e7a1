import test_tabs { css }
import ./page_helpers { figures, headline, paste_over }
import ./pour_helpers { entries, names, open_three_trucks, ratio_field, three_trucks }
import ./sample_tickets { reprint, ticket_a, ticket_b, ticket_c, unnumbered_gravel }

with test_tabs

test "an entry can be removed, and Undo puts it in its place and keeps the water typed since" {
  tab = open_three_trucks()
  tab.click("Remove 1043")
  expect entries(tab) == [three_trucks[0], three_trucks[2]] and tab.value("Ticket text") == ticket_c
  tab.type("Left in the drum", "2")
  tab.click("Undo")
  expect entries(tab) == three_trucks and tab.value("Left in the drum") == "2"
}

test "removing the open truck empties the box, even if she had left that truck before" {
  tab = open_three_trucks()
  tab.click("Open 1042")
  tab.click("Remove 1042")
  expect entries(tab) == three_trucks[1..] and headline(tab) == "Waiting for a ticket"
  if each(false, true) {
    tab.click("Undo")
    expect entries(tab) == three_trucks and figures(tab)[2] == "4 gal"
  } else {
    tab.reload()
    expect entries(tab) == three_trucks[1..]
  }
}

test "no removal changes a truck's name, or passes it on" {
  tab = open_three_trucks()
  paste_over(tab, unnumbered_gravel)
  tab.click("Remove 1044")
  expect names(tab) == ["1042", "1043", "Load 4"]
  tab.click("Remove Load 4")
  tab.paste("Ticket text", unnumbered_gravel)
  expect names(tab) == ["1042", "1043", "Load 5"]
}

test "a new pour empties the log and the box, and keeps the project" {
  tab = open_three_trucks()
  if each(false, true) { tab.click("Wet sand") }
  tab.click("New pour")
  expect entries(tab) == [] and tab.value("Ticket text") == "" and tab.value(ratio_field) == "0.45"
  if each(false, true) {
    tab.click("Undo")
    tab.reload()
    expect entries(tab) == three_trucks and tab.value("Ticket text") == ticket_c
  } else {
    tab.paste("Ticket text", ticket_a)
    expect figures(tab) == ["0.417", "0.450", "24 gal"]
    paste_over(tab, unnumbered_gravel)
    expect names(tab) == ["1042", "Load 2"]
  }
}

test "Undo is withdrawn once a truck has come that it would drop or double" {
  tab = open_three_trucks()
  tab.click("Next truck")
  tab.click(each("New pour", "Remove 1043"))
  tab.type("Ticket text", "hello")
  expect tab.is_visible("Undo")
  paste_over(tab, ticket_b)
  expect not tab.is_visible("Undo")
}

test "a truck that's being asked about gets no pass from its namesake's removal" {
  tab = open_three_trucks()
  paste_over(tab, reprint)
  tab.click(css("#log tbody tr:first-child .remove"))
  expect names(tab) == ["1043", "1044", "1042"] and headline(tab) == "Can’t pass yet"
  tab.click("Another truck")
  expect figures(tab)[2] == "23 gal"
}
