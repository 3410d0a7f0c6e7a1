import test_tabs { BrowserTab, css, open_tab, wait }
import ./page_helpers {
  empty_box, figures, findings, headline, open_with, paste_correction, paste_over,
}
import ./sample_tickets { plain_ticket }

with test_tabs

const second_ticket = plain_ticket.replace("1042", "1043").replace("250 gal", "251 gal")

test "the truck and the limits are still there after a reload" {
  tab = open_with(plain_ticket)
  tab.type("Added on site", "10")
  tab.reload()
  expect figures(tab) == ["0.431", "0.450", "14 gal"] and tab.value("Added on site") == "10"
}

test "the next truck keeps the limits and the labels, but not the water or the typed moisture" {
  cryptic = plain_ticket.replace("FLY ASH", "ASH-2  ").replace("6.0%", "    ")
  tab = open_with(cryptic)
  tab.click("Count as fly ash or slag, line 4")
  tab.type("Total moisture of SAND", "6")
  tab.type("Added on site", "10")
  expect figures(tab)[2] == "14 gal"

  tab.click("Next truck")
  expect headline(tab) == "Waiting for a ticket" and tab.is_focused("Ticket text")
  expect tab.is_disabled("Next truck")
  tab.paste("Ticket text", cryptic.replace("1042", "1043"))
  expect headline(tab) == "Can’t pass yet" and tab.value("Total moisture of SAND") == ""
  tab.type("Total moisture of SAND", "6")
  expect figures(tab)[2] == "24 gal"
}

test "pasting over a ticket starts the next truck, and Undo brings the last one back" {
  tab = open_with(plain_ticket)
  tab.type("Added on site", "10")
  tab.press_in("Ticket text", "ctrl+a")
  tab.paste("Ticket text", second_ticket)
  expect figures(tab)[2] == "23 gal" and tab.value("Added on site") == ""
  tab.click("Undo")
  expect figures(tab)[2] == "14 gal" and tab.value("Ticket text") == plain_ticket
}

test "correcting a ticket keeps its site water" {
  tab = open_with(plain_ticket)
  tab.type("Added on site", "10")
  paste_correction(tab, plain_ticket.replace("250 gal", "251 gal"))
  expect figures(tab)[2] == "13 gal"
}

test "water that's added in two tabs is all counted in both" {
  first = open_with(plain_ticket)
  second = open_tab("/")
  first.click("Add 5 gal on site")
  second.click("Add 1 gal on site")
  expect figures(first)[2] == "18 gal" and figures(second)[2] == "18 gal"
}

test "the page still works when the browser can't save" {
  tab = open_with(plain_ticket)
  tab.set_storage_full(true)
  tab.type("Added on site", "30")
  expect headline(tab) == "Outside limits"
}

test "a new project forgets the limits and the labels, unless that's undone" {
  tab = open_with(plain_ticket.replace("FLY ASH", "ASH-2  "))
  tab.click("Count as fly ash or slag, line 4")
  tab.press_in("Ticket text", "ctrl+a")
  tab.paste("Ticket text", second_ticket.replace("FLY ASH", "ASH-2  "))
  tab.click("New project")
  expect figures(tab) == ["0.504", "–", "–"] and tab.value("Cement tolerance") == "1"
  tab.click(css(".toast:first-child button", text: "Undo"))
  expect figures(tab) == ["0.418", "0.450", "23 gal"]
}

test "water that's left out for one truck is asked about on the next, even if it's batched alike" {
  first = "{plain_ticket}\nGallons added on job: 30 (driver)"
  tab = open_with(first)
  tab.click("Leave out line 9")
  expect headline(tab) == "Within limits"

  // She pastes over the ticket, or first deletes all of it but a word.
  if each(false, true) { paste_over(tab, "Ticket") }
  paste_over(tab, first.replace("1042", "1043"))
  expect headline(tab) == "Can’t pass yet" and figures(tab)[2] == "–"
}

test "the next truck keeps the units and the absorptions, but not the drum's water or the columns" {
  bare = "Cement 1000 1000\nSand 2120 2120 6 --\nWater 300 300"
  tab = open_with(bare)
  tab.click("Water in L")
  tab.click("Yes, it’s total moisture")
  tab.type("Absorption of Sand", "1.5")
  tab.click("They are target, actual, moisture and absorption")
  tab.type("Left in the drum", "7")
  expect figures(tab)[2] == "53 L"

  tab.click("Next truck")
  tab.paste("Ticket text", bare)
  tab.click("It’s another truck")
  expect findings(tab) == ["The order of the columns needs confirming."]
  tab.click("They are target, actual, moisture and absorption")
  expect figures(tab)[2] == "60 L"

  // The button alone has to clear them, since a short ticket can be typed in.
  tab.click("Next truck")
  tab.type("Ticket text", "Cement 1000 1000")
  expect not tab.is_checked("They are target, actual, moisture and absorption")
}

test "pasting a tidied copy of the same ticket keeps its site water" {
  tab = open_with(plain_ticket)
  tab.type("Added on site", "30")
  paste_correction(tab, plain_ticket.replace("CEMENT  ", "CEMENT I").replace("AIR", "AEA"))
  expect headline(tab) == "Outside limits" and figures(tab) == ["0.459", "0.450", "6 gal"]
}

fn is_over_by_six(tab: BrowserTab) -> Bool {
  headline(tab) == "Outside limits" and figures(tab) == ["0.459", "0.450", "6 gal"]
}

test "a ticket that's cut out and pasted back keeps its water, and another doesn't get it" {
  tab = open_with(plain_ticket)
  tab.type("Added on site", "30")
  empty_box(tab)
  wait(10m)
  tab.reload()
  tab.paste("Ticket text", plain_ticket)
  expect is_over_by_six(tab)

  tab.click("Too wet")
  empty_box(tab)
  tab.click("Back to my ticket")
  expect is_over_by_six(tab)

  empty_box(tab)
  tab.paste("Ticket text", plain_ticket.replace("1042", "1043"))
  expect tab.value("Added on site") == "" and figures(tab)[2] == "24 gal"
}

test "nothing short of another whole ticket takes her own truck away from inside an example" {
  tab = open_with(plain_ticket)
  tab.type("Added on site", "30")
  tab.click("Wet sand")
  example = tab.value("Ticket text")
  empty_box(tab)
  tab.paste("Ticket text", each(example, "x"))
  tab.click("Back to my ticket")
  expect is_over_by_six(tab)
}

test "nor does her own ticket, pasted into an example" {
  tab = open_with(plain_ticket)
  tab.type("Added on site", "30")
  if each(false, true) { empty_box(tab) }
  tab.click("Wet sand")
  if each(false, true) { empty_box(tab) }
  tab.paste("Ticket text", plain_ticket)
  expect is_over_by_six(tab) and not tab.is_visible("Made-up example")
}

test "“Next truck” clears an emptied box's water too, and Undo brings back its ticket" {
  tab = open_with(plain_ticket)
  tab.type("Added on site", "30")
  empty_box(tab)
  tab.click("Next truck")
  tab.paste("Ticket text", plain_ticket.replace("1042", "1043"))
  expect figures(tab)[2] == "24 gal"
  tab.click("Undo")
  expect is_over_by_six(tab)
}

test "a ticket that's typed into the first visit's emptied example is her own" {
  tab = open_tab("/")
  empty_box(tab)
  tab.type("Ticket text", "T")
  expect not tab.is_visible("Made-up example") and tab.value("Added on site") == ""
}

test "answers that the first release saved still open" {
  tab = open_tab("/")
  ticket_json = plain_ticket.replace("\n", "\\n")
  project =
    `"settings":[["max_ratio","0.45"],["cement_tolerance","2"]],"labels":{"fa":"supplement"}`
  load = `"in_drum":"","on_site":"30","has_confirmed_columns":false,"choices":{},"moistures":{}`
  tab.store(
    :local,
    "answers",
    "\{\"project\":\{{project}},\"load\":\{\"ticket\":\"{ticket_json}\",{load}}}",
  )
  tab.reload()
  expect is_over_by_six(tab)
}

test "Undo brings back the whole of a ticket that was erased in steps" {
  tab = open_with(plain_ticket)
  tab.type("Added on site", "30")
  paste_over(tab, "T")
  empty_box(tab)
  tab.paste("Ticket text", second_ticket)
  tab.click("Undo")
  expect is_over_by_six(tab) and tab.value("Ticket text") == plain_ticket
}
