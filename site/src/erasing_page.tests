import test_tabs { wait }
import ./page_helpers {
  delete_from, empty_box, figures, hold_backspace, is_over_by_six, open_with, paste_over, retype,
}
import ./pour_helpers {
  entries, entries_in_file, expect_c_logged_with_taken_moisture, offers, open_pour, sand_field,
}
import ./sample_tickets { plain_ticket, second_ticket, ticket_a, ticket_b, ticket_c }

with test_tabs

const wet = "1042 | Outside limits | 0.477 | 0.450 | 0 gal | over by 20 gal"

test "a ticket that's erased in steps is logged with its correction" {
  set_time_limit(120s)
  tab = open_pour()
  tab.paste("Ticket text", ticket_a.replace("6.0% ", "4.55%"))
  retype(tab, "4.55", "9")
  expect entries(tab) == [wet]

  if each(false, true) {
    hold_backspace(tab)
  } else {
    delete_from(tab, "FLY ASH")
    empty_box(tab)
  }

  tab.paste("Ticket text", ticket_c)
  expect entries(tab)[0] == wet and offers(tab) == ["Use 9% from 1042"]
  expect entries_in_file(tab)[0] == wet
  tab.reload()
  expect entries(tab)[0] == wet
  tab.click("Open 1042")
  expect tab.value("Ticket text") == ticket_a.replace("6.0% ", "9%")
  expect figures(tab) == ["0.477", "0.450", "20 gal"]
}

test "“Next truck” logs the whole of a half-erased ticket, with the moisture that she typed" {
  set_time_limit(120s)
  tab = open_pour()
  tab.paste("Ticket text", "{ticket_c}\nWater added on site: 30 gal")
  tab.type(sand_field, "6")
  delete_from(tab, "FLY ASH")
  tab.click("Next truck")
  expect entries(tab) == ["1044 | Outside limits | 0.459 | 0.450 | 30 gal | over by 6 gal"]
}

test "backspacing over the last figure is a correction once she has gone on to something else" {
  set_time_limit(120s)
  tab = open_pour()
  tab.paste("Ticket text", "{ticket_a}\nWater added on site (gal): 300")
  tab.press("backspace")
  tab.click(each("Rejected", "Add 1 gal on site"))
  corrected = entries(tab)
  hold_backspace(tab)
  expect entries(tab) == corrected and corrected[0].contains("| 0.4")
}

test "a ticket that's cut out and pasted back keeps its water, and another doesn't get it" {
  tab = open_with(plain_ticket)
  tab.type("Added on site", "30")
  empty_box(tab)
  wait(10m)
  tab.reload()
  tab.paste("Ticket text", plain_ticket)
  expect is_over_by_six(tab)

  tab.click("Too wet")
  empty_box(tab)
  tab.click("Back to my ticket")
  expect is_over_by_six(tab)

  empty_box(tab)
  tab.paste("Ticket text", plain_ticket.replace("1042", "1043"))
  expect tab.value("Added on site") == "" and figures(tab)[2] == "24 gal"
}

test "“Next truck” clears an emptied box's water too, and Undo brings back its ticket" {
  tab = open_with(plain_ticket)
  tab.type("Added on site", "30")
  empty_box(tab)
  tab.click("Next truck")
  tab.paste("Ticket text", plain_ticket.replace("1042", "1043"))
  expect figures(tab)[2] == "24 gal"
  tab.click("Undo")
  expect is_over_by_six(tab)
}

test "Undo brings back the whole of a ticket that was erased in steps" {
  tab = open_with(plain_ticket)
  tab.type("Added on site", "30")
  paste_over(tab, "T")
  empty_box(tab)
  tab.paste("Ticket text", second_ticket)
  tab.click("Undo")
  expect is_over_by_six(tab) and tab.value("Ticket text") == plain_ticket
}

test "a taken moisture outlasts backspacing the whole ticket, and a reload" {
  set_time_limit(120s)
  tab = open_pour()
  for text in [ticket_a, ticket_c] { paste_over(tab, text) }
  tab.click("Use 6% from 1042")
  hold_backspace(tab)
  tab.reload()
  tab.paste("Ticket text", ticket_b)
  expect_c_logged_with_taken_moisture(tab)
}
