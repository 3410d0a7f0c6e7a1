// Going back to a logged truck by pasting its text.
import test_tabs { BrowserTab, css }
import ./page_helpers { empty_box, figures, paste_over }
import ./pour_helpers { entries, open_pour, open_three_trucks, three_trucks }
import ./sample_tickets { ticket_a }

with test_tabs

fn has_notice(tab: BrowserTab, name: Str) -> Bool {
  tab.has_text(css(".toast"), "{name} is already in the log, and is open as you left it.")
}

type Route = over | next_truck | emptied | over_words | in_example

test "a logged truck's text opens that truck with a notice, by every route" {
  set_time_limit(120s)
  tab = open_three_trucks()
  match each(Route.all) {
    :over => {}
    :next_truck => tab.click("Next truck")
    :emptied => empty_box(tab)
    :over_words => tab.type("Ticket text", "hello")
    :in_example => tab.click("Wet sand")
  }

  paste_over(tab, "{ticket_a}\n")
  expect has_notice(tab, "1042") and figures(tab) == ["0.445", "0.450", "4 gal"]
  expect entries(tab) == three_trucks and tab.value("Ticket text") == ticket_a
}

test "water that's typed before the ticket is pasted is added to that truck's" {
  tab = open_three_trucks()
  tab.click("Next truck")
  tab.type("Added on site", "3")
  tab.paste("Ticket text", ticket_a)
  expect tab.value("Added on site") == "23" and figures(tab)[2] == "1 gal"
  expect tab.has_text(css(".toast"), "The water that you had just typed is added.")
}

test "but water that's typed for another truck isn't, even with its box emptied" {
  tab = open_three_trucks()
  tab.click("Open 1043")
  empty_box(tab)
  tab.type("Added on site", "3")
  tab.paste("Ticket text", ticket_a)
  expect entries(tab)[0] == three_trucks[0] and entries(tab)[1].contains("| 3 gal |")
}

const unnumbered = ticket_a.replace("Ticket 1042", "Acme")

test "a second truck with the very same text can have its own entry" {
  tab = open_pour()
  tab.paste("Ticket text", unnumbered)
  tab.type("Added on site", "20")
  tab.click("Next truck")
  tab.type("Added on site", "1")
  tab.paste("Ticket text", unnumbered)
  expect has_notice(tab, "Load 1")
  tab.click("It’s another truck")
  paste_over(tab, unnumbered)
  expect entries(tab) == [
    "Load 1 | Within limits | 0.445 | 0.450 | 20 gal | 4 gal left",
    "Load 2 | Within limits | 0.418 | 0.450 | 1 gal | 23 gal left",
  ]
  expect tab.value("Added on site") == "1"
}

test "a logged text that's pasted opens its truck even if one line differs, but a keystroke doesn't" {
  tab = open_pour()
  tab.paste("Ticket text", unnumbered)
  tab.type("Added on site", "20")
  tab.click("Next truck")
  tab.paste("Ticket text", "{unnumbered}.")
  if each(false, true) {
    paste_over(tab, unnumbered)
    expect tab.value("Added on site") == "20"
  } else {
    tab.press_in("Ticket text", "backspace")
    expect tab.value("Added on site") == ""
  }

  expect tab.value("Ticket text") == unnumbered and entries(tab).size == 2
}
