// Going on to the next truck, by the button or by pasting its ticket over or beside the last.
import test_tabs { css }
import ./page_helpers {
  asks_whose, delete_from, empty_box, figures, findings, headline, open_with, paste_over,
}
import ./pour_helpers { a_with_20_gal, decisions, entries, open_decided, three_trucks }
import ./sample_tickets { numbered, plain_ticket, second_ticket, ticket_a, ticket_b }

with test_tabs

test "the next truck keeps the limits and the labels, but not the water or the typed moisture" {
  cryptic = plain_ticket.replace("FLY ASH", "ASH-2  ").replace("6.0%", "    ")
  tab = open_with(cryptic)
  tab.click("Count as fly ash or slag, line 4")
  tab.type("Total moisture of SAND", "6")
  tab.type("Added on site", "10")
  expect figures(tab)[2] == "14 gal"

  tab.click("Next truck")
  expect headline(tab) == "Waiting for a ticket" and tab.is_focused("Ticket text")
  expect tab.is_disabled("Next truck")
  tab.paste("Ticket text", cryptic.replace("1042", "1043"))
  expect headline(tab) == "Can’t pass yet" and tab.value("Total moisture of SAND") == ""
  tab.type("Total moisture of SAND", "6")
  expect figures(tab)[2] == "24 gal"
}

test "the next truck keeps the units and the absorptions, but not the drum's water or the columns" {
  bare = "Cement 1000 1000\nSand 2120 2120 6 --\nWater 300 300"
  tab = open_with(bare)
  tab.click("Water in L")
  tab.click("Yes, it’s total moisture")
  tab.type("Absorption of Sand", "1.5")
  tab.click("They are target, actual, moisture and absorption")
  tab.type("Left in the drum", "7")
  expect figures(tab)[2] == "53 L"

  tab.click("Next truck")
  tab.paste("Ticket text", bare)
  tab.click("It’s another truck")
  expect findings(tab) == ["The order of the columns needs confirming."]
  tab.click("They are target, actual, moisture and absorption")
  expect figures(tab)[2] == "60 L"

  // The button alone has to clear them, since a short ticket can be typed in.
  tab.click("Next truck")
  tab.type("Ticket text", "Cement 1000 1000")
  expect not tab.is_checked("They are target, actual, moisture and absorption")
}

test "pasting over a ticket starts the next truck, and Undo brings the last one back" {
  tab = open_with(plain_ticket)
  tab.type("Added on site", "10")
  tab.press_in("Ticket text", "ctrl+a")
  tab.paste("Ticket text", second_ticket)
  expect figures(tab)[2] == "23 gal" and tab.value("Added on site") == ""
  tab.click("Undo")
  expect figures(tab)[2] == "14 gal" and tab.value("Ticket text") == plain_ticket
}

test "ticket 1000 is the truck after 999" {
  tab = open_decided(numbered(999), "20", "Accepted")
  paste_over(tab, numbered(1000))
  expect entries(tab) == [
    "999 | Within limits | 0.445 | 0.450 | 20 gal | 4 gal left",
    "1000 | Within limits | 0.417 | 0.450 | 0 gal | 24 gal left",
  ]
  expect decisions(tab) == ["Accepted", ""]
}

test "water that's left out for one truck is asked about on the next, even if it's batched alike" {
  first = "{plain_ticket}\nGallons added on job: 30 (driver)"
  tab = open_with(first)
  tab.click("Leave out line 9")
  expect headline(tab) == "Within limits"

  // She pastes over the ticket, or first deletes all of it but a word.
  if each(false, true) { paste_over(tab, "Ticket") }
  paste_over(tab, first.replace("1042", "1043"))
  expect headline(tab) == "Can’t pass yet" and figures(tab)[2] == "–"
}

test "a ticket whose number is misread doesn't take the last truck's place" {
  address = "DELIVERY TICKET     1200 Quarry Road"
  tab = open_decided("{address}\n{ticket_b}", "10", "Rejected")
  if each(false, true) { empty_box(tab) }
  paste_over(tab, "{address}\n{ticket_a}")
  expect asks_whose(tab)
  tab.click("Another truck")
  expect entries(tab) == [
    "1200 | Outside limits | 0.472 | 0.450 | 10 gal | over by 16 gal",
    "1200 | Within limits | 0.417 | 0.450 | 0 gal | 24 gal left",
  ]
  expect decisions(tab) == ["Rejected", ""]
}

test "a ticket that's pasted below the last leaves it in the log, as that's backspaced away" {
  set_time_limit(120s)
  tab = open_decided(ticket_a, "20", "Accepted")
  tab.press_in("Ticket text", "ctrl+end")
  tab.press("enter")
  tab.paste("Ticket text", ticket_b)
  expect asks_whose(tab) and entries(tab)[0] == a_with_20_gal

  is_answered_first = each(false, true)
  if is_answered_first { tab.click("Another truck") }
  tab.press_in("Ticket text", "ctrl+home")
  for _ in ticket_a.lines() { tab.press("down") }
  for _ in 0..=ticket_a.size { tab.press("backspace") }
  if not is_answered_first { tab.click("Another truck") }
  expect tab.value("Ticket text") == ticket_b and decisions(tab) == ["Accepted", ""]
  expect entries(tab)
    == [a_with_20_gal, "1043 | Outside limits | 0.459 | 0.450 | 0 gal | over by 6 gal"]
}

test "one that's pasted above it is the next truck once the last is deleted, even after a reload" {
  set_time_limit(120s)
  tab = open_decided(ticket_a, "20", "Accepted")
  tab.press_in("Ticket text", "ctrl+home")
  tab.paste("Ticket text", "{ticket_b}\n")
  tab.reload()
  delete_from(tab, "Ticket 1042")
  expect tab.count(css(".question")) == 0 and decisions(tab) == ["Accepted", ""]
  expect entries(tab) == three_trucks[..2]
}
