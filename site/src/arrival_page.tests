import test_tabs { BrowserTab, css }
import ./page_helpers {
  asks_only_whose, empty_box, figures, headline, paste_over, retype, select_in_box,
}
import ./pour_helpers { entries, open_pour, open_three_trucks, three_trucks }
import ./sample_tickets { reprint, ticket_a, ticket_c }

with test_tabs

fn has_notice(tab: BrowserTab, name: Str) -> Bool {
  tab.has_text(css(".toast"), "{name} is already in the log, and is open as you left it.")
}

type Route = over | next_truck | emptied | over_words | in_example

test "a logged truck's text opens that truck with a notice, by every route" {
  set_time_limit(120s)
  tab = open_three_trucks()
  match each(Route.all) {
    :over => {}
    :next_truck => tab.click("Next truck")
    :emptied => empty_box(tab)
    :over_words => tab.type("Ticket text", "hello")
    :in_example => tab.click("Wet sand")
  }

  paste_over(tab, "{ticket_a}\n")
  expect has_notice(tab, "1042") and figures(tab) == ["0.445", "0.450", "4 gal"]
  expect entries(tab) == three_trucks and tab.value("Ticket text") == ticket_a
}

test "beside another truck's text, it's asked about, and can still be that logged truck's" {
  tab = open_three_trucks()
  tab.paste("Ticket text", "\n{ticket_a}")
  paste_over(tab, ticket_a)
  expect asks_only_whose(tab) and entries(tab)[..3] == three_trucks
  tab.click("Same truck as load 1")
  expect entries(tab) == three_trucks and figures(tab) == ["0.445", "0.450", "4 gal"]
}

test "water that's typed before the ticket is pasted is added to that truck's" {
  tab = open_three_trucks()
  tab.click("Next truck")
  tab.type("Added on site", "3")
  tab.paste("Ticket text", ticket_a)
  expect tab.value("Added on site") == "23" and figures(tab)[2] == "1 gal"
  expect tab.has_text(css(".toast"), "The water that you had just typed is added.")
}

test "but water that's typed for another truck isn't, even with its box emptied" {
  tab = open_three_trucks()
  tab.click("Open 1043")
  empty_box(tab)
  tab.type("Added on site", "3")
  tab.paste("Ticket text", ticket_a)
  expect entries(tab)[0] == three_trucks[0] and entries(tab)[1].contains("| 3 gal |")
}

const unnumbered = ticket_a.replace("Ticket 1042", "Acme")

test "a second truck with the very same text can have its own entry" {
  tab = open_pour()
  tab.paste("Ticket text", unnumbered)
  tab.type("Added on site", "20")
  tab.click("Next truck")
  tab.type("Added on site", "1")
  tab.paste("Ticket text", unnumbered)
  expect has_notice(tab, "Load 1")
  tab.click("It’s another truck")
  paste_over(tab, unnumbered)
  expect entries(tab) == [
    "Load 1 | Within limits | 0.445 | 0.450 | 20 gal | 4 gal left",
    "Load 2 | Within limits | 0.418 | 0.450 | 1 gal | 23 gal left",
  ]
  expect tab.value("Added on site") == "1"
}

test "a logged text that's pasted opens its truck even if one line differs, but a keystroke doesn't" {
  tab = open_pour()
  tab.paste("Ticket text", unnumbered)
  tab.type("Added on site", "20")
  tab.click("Next truck")
  tab.paste("Ticket text", "{unnumbered}.")
  if each(false, true) {
    paste_over(tab, unnumbered)
    expect tab.value("Added on site") == "20"
  } else {
    tab.press_in("Ticket text", "backspace")
    expect tab.value("Added on site") == ""
  }

  expect tab.value("Ticket text") == unnumbered and entries(tab).size == 2
}

fn open_asking() -> BrowserTab {
  tab = open_three_trucks()
  if each(false, true) { tab.click("Next truck") }
  paste_over(tab, reprint)
  tab
}

test "with only its number the same, the same truck takes the text as a correction" {
  tab = open_asking()
  tab.reload()
  expect asks_only_whose(tab)
  tab.click("Same truck as load 1")
  expect figures(tab) == ["0.446", "0.450", "3 gal"] and tab.value("Ticket text") == reprint
  expect entries(tab)
    == ["1042 | Within limits | 0.446 | 0.450 | 20 gal | 3 gal left"] + three_trucks[1..]

  tab.click("Undo")
  expect asks_only_whose(tab) and entries(tab)[..3] == three_trucks
}

test "another truck gets its own entry, and a third such ticket may be either" {
  set_time_limit(120s)
  tab = open_asking()
  tab.click("Another truck")
  expect figures(tab) == ["0.418", "0.450", "23 gal"]
  expect entries(tab)
    == three_trucks + ["1042 | Within limits | 0.418 | 0.450 | 0 gal | 23 gal left"]

  // Correcting it doesn't ask again.
  retype(tab, "251", "252")
  expect figures(tab)[2] == "22 gal"

  tab.click("Next truck")
  tab.paste("Ticket text", reprint.replace("251 gal", "253 gal"))
  expect tab.is_visible("Same truck as load 1")
  tab.click("Same truck as load 4")
  expect entries(tab)
    == three_trucks + ["1042 | Within limits | 0.421 | 0.450 | 0 gal | 21 gal left"]
}

test "the question waits if she leaves it or erases the ticket, and no water is lost meanwhile" {
  set_time_limit(120s)
  tab = open_asking()
  tab.type("Added on site", "2")
  retype(tab, "Ticket 1", "")
  empty_box(tab)
  expect entries(tab)[3].contains("Can’t pass yet")
  tab.paste("Ticket text", reprint)
  tab.click("Open 1043")
  paste_over(tab, reprint)
  expect asks_only_whose(tab)
  tab.click("Same truck as load 1")
  expect entries(tab)
    == ["1042 | Within limits | 0.449 | 0.450 | 22 gal | 1 gal left"] + three_trucks[1..]
}

test "the same truck keeps its answers about the lines that didn't change" {
  tab = open_three_trucks()
  tab.type("Total moisture of SAND", "6")
  tab.click("Next truck")
  tab.paste("Ticket text", ticket_c.replace("250 gal", "251 gal"))
  tab.click("Same truck as load 3")
  expect figures(tab) == ["0.418", "0.450", "23 gal"]
}

test "a number that's corrected into a logged one asks too, until it's corrected out of it" {
  set_time_limit(120s)
  tab = open_three_trucks()
  paste_over(tab, reprint.replace("1042", "104"))
  select_in_box(tab, "104")
  tab.press("right")
  tab.press("2")
  expect asks_only_whose(tab)
  tab.press("5")
  expect figures(tab)[2] == "23 gal" and entries(tab).size == 4
}

test "an example that's retyped stays an example, even with a logged truck's number" {
  set_time_limit(120s)
  tab = open_three_trucks()
  tab.click("Wet sand")
  tab.type("Ticket text", tab.value("Ticket text").replace("20931", "1042"))
  expect entries(tab) == three_trucks and headline(tab) == "Within limits"
  expect tab.is_visible("Made-up example")
}
