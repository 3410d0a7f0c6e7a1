// The owner's cases of a whole ticket that's pasted while a truck is open.
import test_tabs { BrowserTab, css }
import ./page_helpers { asks_whose, empty_box, paste_over, retype }
import ./pour_helpers { a_with_20_gal, decisions, entries, open_decided }
import ./sample_tickets { numbered, reprint, ticket_a, ticket_b }

with test_tabs

test "a ticket whose number is misread doesn't take the last truck's place" {
  address = "DELIVERY TICKET     1200 Quarry Road"
  tab = open_decided("{address}\n{ticket_b}", "10", "Rejected")
  if each(false, true) { empty_box(tab) }
  paste_over(tab, "{address}\n{ticket_a}")
  expect asks_whose(tab)
  tab.click("Another truck")
  expect entries(tab) == [
    "1200 | Outside limits | 0.472 | 0.450 | 10 gal | over by 16 gal",
    "1200 | Within limits | 0.417 | 0.450 | 0 gal | 24 gal left",
  ]
  expect decisions(tab) == ["Rejected", ""]
}

test "ticket 1000 is the truck after 999" {
  tab = open_decided(numbered(999), "20", "Accepted")
  paste_over(tab, numbered(1000))
  expect entries(tab) == [
    "999 | Within limits | 0.445 | 0.450 | 20 gal | 4 gal left",
    "1000 | Within limits | 0.417 | 0.450 | 0 gal | 24 gal left",
  ]
  expect decisions(tab) == ["Accepted", ""]
}

test "a ticket that's pasted below the last leaves it in the log, as that's backspaced away" {
  set_time_limit(120s)
  tab = open_decided(ticket_a, "20", "Accepted")
  tab.press_in("Ticket text", "ctrl+end")
  tab.press("enter")
  tab.paste("Ticket text", ticket_b)
  expect asks_whose(tab) and entries(tab)[0] == a_with_20_gal

  is_answered_first = each(false, true)
  if is_answered_first { tab.click("Another truck") }
  tab.press_in("Ticket text", "ctrl+home")
  for _ in ticket_a.lines() { tab.press("down") }
  for _ in 0..=ticket_a.size { tab.press("backspace") }
  if not is_answered_first { tab.click("Another truck") }
  expect tab.value("Ticket text") == ticket_b and decisions(tab) == ["Accepted", ""]
  expect entries(tab)
    == [a_with_20_gal, "1043 | Outside limits | 0.459 | 0.450 | 0 gal | over by 6 gal"]
}

test "other text with the open truck's number is asked about, and she can say either" {
  tab = open_decided(ticket_a, "20", "Accepted")
  if each(false, true) { tab.click("Wet sand") }
  paste_over(tab, reprint)
  tab.reload()
  expect asks_whose(tab) and entries(tab)[0] == a_with_20_gal
  if each(false, true) {
    tab.click("Same truck as load 1")
    expect entries(tab) == ["1042 | Within limits | 0.446 | 0.450 | 20 gal | 3 gal left"]
    expect decisions(tab) == ["Accepted"]
  } else {
    tab.click("Another truck")
    expect entries(tab)
      == [a_with_20_gal, "1042 | Within limits | 0.418 | 0.450 | 0 gal | 23 gal left"]
    expect decisions(tab) == ["Accepted", ""]
  }
}

test "typing, pasting a figure or a line, and pasting the same text back ask nothing" {
  set_time_limit(120s)
  tab = open_decided(ticket_a, "20", "Accepted")
  empty_box(tab)
  tab.paste("Ticket text", ticket_a)
  expect entries(tab) == [a_with_20_gal] and tab.count(css(".question")) == 0

  row = "WATER       252 gal     250 gal"
  retype(tab, each("250", row), "")
  if tab.value("Ticket text").contains("WATER") {
    if each(false, true) {
      tab.paste("Ticket text", "251")
    } else {
      for key in ["2", "5", "1"] { tab.press(key) }
    }
  } else {
    tab.paste("Ticket text", row.replace("250", "251"))
  }

  expect entries(tab) == ["1042 | Within limits | 0.446 | 0.450 | 20 gal | 3 gal left"]
  expect tab.count(css(".question")) == 0
}
