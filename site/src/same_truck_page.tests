// Correcting a truck's ticket, and the question "same truck or another?".
import test_tabs { BrowserTab, css }
import ./page_helpers {
  asks_only_whose, asks_whose, empty_box, figures, headline, open_with, paste_at_end,
  paste_correction, paste_over, retype, select_in_box,
}
import ./pour_helpers {
  a_with_20_gal, decisions, entries, open_decided, open_three_trucks, reprint_with_22_gal,
  three_trucks,
}
import ./sample_tickets { plain_ticket, reprint, ticket_a, ticket_c }

with test_tabs

test "typing, pasting a figure or a line, and pasting the same text back ask nothing" {
  set_time_limit(120s)
  tab = open_decided(ticket_a, "20", "Accepted")
  empty_box(tab)
  tab.paste("Ticket text", ticket_a)
  expect entries(tab) == [a_with_20_gal] and tab.count(css(".question")) == 0

  row = "WATER       252 gal     250 gal"
  retype(tab, each("250", row), "")
  if tab.value("Ticket text").contains("WATER") {
    if each(false, true) {
      tab.paste("Ticket text", "251")
    } else {
      for key in ["2", "5", "1"] { tab.press(key) }
    }
  } else {
    tab.paste("Ticket text", row.replace("250", "251"))
  }

  expect entries(tab) == ["1042 | Within limits | 0.446 | 0.450 | 20 gal | 3 gal left"]
  expect tab.count(css(".question")) == 0
}

test "correcting a ticket keeps its site water" {
  tab = open_with(plain_ticket)
  tab.type("Added on site", "10")
  paste_correction(tab, plain_ticket.replace("250 gal", "251 gal"))
  expect figures(tab)[2] == "13 gal"
}

test "pasting a tidied copy of the same ticket keeps its site water" {
  tab = open_with(plain_ticket)
  tab.type("Added on site", "30")
  paste_correction(tab, plain_ticket.replace("CEMENT  ", "CEMENT I").replace("AIR", "AEA"))
  expect headline(tab) == "Outside limits" and figures(tab) == ["0.459", "0.450", "6 gal"]
}

test "other text with the open truck's number is asked about, and she can say either" {
  tab = open_decided(ticket_a, "20", "Accepted")
  if each(false, true) { tab.click("Wet sand") }
  paste_over(tab, reprint)
  tab.reload()
  expect asks_whose(tab) and entries(tab)[0] == a_with_20_gal
  if each(false, true) {
    tab.click("Same truck as load 1")
    expect entries(tab) == ["1042 | Within limits | 0.446 | 0.450 | 20 gal | 3 gal left"]
    expect decisions(tab) == ["Accepted"]
  } else {
    tab.click("Another truck")
    expect entries(tab)
      == [a_with_20_gal, "1042 | Within limits | 0.418 | 0.450 | 0 gal | 23 gal left"]
    expect decisions(tab) == ["Accepted", ""]
  }
}

fn open_asking() -> BrowserTab {
  tab = open_three_trucks()
  if each(false, true) { tab.click("Next truck") }
  paste_over(tab, reprint)
  tab
}

test "with only its number the same, the same truck takes the text as a correction" {
  tab = open_asking()
  tab.reload()
  expect asks_only_whose(tab)
  tab.click("Same truck as load 1")
  expect figures(tab) == ["0.446", "0.450", "3 gal"] and tab.value("Ticket text") == reprint
  expect entries(tab)
    == ["1042 | Within limits | 0.446 | 0.450 | 20 gal | 3 gal left"] + three_trucks[1..]

  tab.click("Undo")
  expect asks_only_whose(tab) and entries(tab)[..3] == three_trucks
}

test "another truck gets its own entry, and a third such ticket may be either" {
  set_time_limit(120s)
  tab = open_asking()
  tab.click("Another truck")
  expect figures(tab) == ["0.418", "0.450", "23 gal"]
  expect entries(tab)
    == three_trucks + ["1042 | Within limits | 0.418 | 0.450 | 0 gal | 23 gal left"]

  // Correcting it doesn't ask again.
  retype(tab, "251", "252")
  expect figures(tab)[2] == "22 gal"

  tab.click("Next truck")
  tab.paste("Ticket text", reprint.replace("251 gal", "253 gal"))
  expect tab.is_visible("Same truck as load 1")
  tab.click("Same truck as load 4")
  expect entries(tab)
    == three_trucks + ["1042 | Within limits | 0.421 | 0.450 | 0 gal | 21 gal left"]
}

test "the question waits if she leaves it or erases the ticket, and no water is lost meanwhile" {
  set_time_limit(120s)
  tab = open_asking()
  tab.type("Added on site", "2")
  retype(tab, "Ticket 1", "")
  empty_box(tab)
  expect entries(tab)[3].contains("Can’t pass yet")
  tab.paste("Ticket text", reprint)
  tab.click("Open 1043")
  paste_over(tab, reprint)
  expect asks_only_whose(tab)
  tab.click("Same truck as load 1")
  expect entries(tab) == [reprint_with_22_gal] + three_trucks[1..]
}

test "the same truck keeps its answers about the lines that didn't change" {
  tab = open_three_trucks()
  tab.type("Total moisture of SAND", "6")
  tab.click("Next truck")
  tab.paste("Ticket text", ticket_c.replace("250 gal", "251 gal"))
  tab.click("Same truck as load 3")
  expect figures(tab) == ["0.418", "0.450", "23 gal"]
}

test "a number that's corrected into a logged one asks too, until it's corrected out of it" {
  set_time_limit(120s)
  tab = open_three_trucks()
  paste_over(tab, reprint.replace("1042", "104"))
  select_in_box(tab, "104")
  tab.press("right")
  tab.press("2")
  expect asks_only_whose(tab)
  tab.press("5")
  expect figures(tab)[2] == "23 gal" and entries(tab).size == 4
}

test "beside another truck's text, it's asked about, and can still be that logged truck's" {
  tab = open_three_trucks()
  tab.paste("Ticket text", "\n{ticket_a}")
  paste_over(tab, ticket_a)
  expect asks_only_whose(tab) and entries(tab)[..3] == three_trucks
  tab.click("Same truck as load 1")
  expect entries(tab) == three_trucks and figures(tab) == ["0.445", "0.450", "4 gal"]
}

test "the same truck gets the water and the note that were typed meanwhile, and Undo parts them" {
  tab = open_decided(ticket_a, "20", "Accepted")
  tab.type("Note", "slump 4")
  paste_over(tab, reprint)
  tab.type("Added on site", "2")
  tab.type("Note", "reprint")
  is_reloaded = each(false, true)
  if is_reloaded { tab.reload() }
  tab.click("Same truck as load 1")
  expect entries(tab) == [reprint_with_22_gal] and decisions(tab) == ["Accepted"]
  expect tab.value("Note") == "slump 4\nreprint"
  if is_reloaded { return }

  tab.click("Undo")
  expect asks_only_whose(tab)
  expect entries(tab) == [a_with_20_gal, "1042 | Can’t pass yet | – | 0.450 | 2 gal | –"]
}

test "two rows that are pasted below a ticket correct it, and with a third line the page asks" {
  set_time_limit(120s)
  tab = open_decided(ticket_a, "20", "Accepted")
  rows = "\nFIBER       10 lb       10 lb\nRETARDER    128 oz      128 oz"
  if each(false, true) {
    paste_at_end(tab, rows)
  } else {
    paste_at_end(tab, "{rows}\nSlump: 4 in")
    expect asks_only_whose(tab)
    tab.click("Same truck as load 1")
  }

  expect figures(tab) == ["0.446", "0.450", "3 gal"] and tab.count(css(".question")) == 0
  expect decisions(tab) == ["Accepted"]
}
