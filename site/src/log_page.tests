import json
import test_tabs { css, open_tab }
import ./answers { Load }
import ./draw_helpers { project }
import ./page_helpers { empty_box, figures, headline, paste_over }
import ./pour { Log }
import ./pour_helpers { entries, open_pour, open_three_trucks, remarks, summary, three_trucks }
import ./sample_tickets { numbered, ticket_a, ticket_c }
import ./truck { Truck }

with test_tabs

test "each truck is listed in order, and neither a reload nor an example changes that" {
  tab = open_three_trucks()
  expect entries(tab) == three_trucks and summary(tab) == ["1", "1", "1", "0.459"]
  tab.reload()
  expect entries(tab) == three_trucks

  tab.click("Wet sand")
  tab.type("Added on site", "50")
  expect entries(tab) == three_trucks
  tab.click("Back to my ticket")
  expect entries(tab) == three_trucks and summary(tab) == ["1", "1", "1", "0.459"]
}

test "the first visit's example isn't logged" {
  tab = open_tab("/")
  tab.type("Added on site", "9")
  expect entries(tab) == [] and tab.has_text(css("#log"), "Each of your trucks is listed here")
}

test "choosing an entry opens its truck, and she carries on with that one alone" {
  tab = open_three_trucks()
  if each(false, true) { tab.click("Too wet") }
  tab.click("Open 1042")
  expect tab.value("Added on site") == "20" and figures(tab) == ["0.445", "0.450", "4 gal"]
  expect tab.texts(css("#log [aria-current=true]")) == ["1042"]

  tab.click("Add 5 gal on site")
  expect headline(tab) == "Outside limits" and figures(tab) == ["0.452", "0.450", "1 gal"]
  expect entries(tab)
    == ["1042 | Outside limits | 0.452 | 0.450 | 25 gal | over by 1 gal"] + three_trucks[1..]
  expect summary(tab) == ["0", "2", "1", "0.459"]
}

const metric_ticket = """
  Material  Target   Actual   Free moisture
  Cement    2500 kg  2500 kg
  Sand      6300 kg  6300 kg  5.0%
  Stone     8080 kg  8080 kg  1.0%
  Water     700 L    700 L
  """

test "an entry has its own confirmations, printed water, units and name" {
  dry = ticket_a.replace("6.0%", "0.0%")
  tab = open_pour()
  tab.paste("Ticket text", dry)
  tab.click("These figures are right for this truck, line 5")
  paste_over(tab, dry.replace("1042", "1045"))
  expect tab.count(css(".question.open")) == 1
  tab.click("Open 1042")
  expect tab.count(css(".question.open")) == 0 and figures(tab) == ["0.285", "0.450", "119 gal"]

  paste_over(tab, "{numbered(1046)}\nWater added on site: 10 gal")
  tab.type("Added on site", "5")
  paste_over(tab, metric_ticket)
  tab.type("Added on site", "10")
  expect entries(tab) == [
    "1042 | Within limits | 0.285 | 0.450 | 0 gal | 119 gal left",
    "1045 | Can’t pass yet | – | 0.450 | 0 gal | –",
    "1046 | Within limits | 0.438 | 0.450 | 15 gal | 9 gal left",
    "Load 4 | Within limits | 0.436 | 0.450 | 10 L | 35 L left",
  ]
  expect remarks(tab) == ["Dryness confirmed.", "", "", ""]
    and summary(tab) == ["3", "0", "1", "0.438"]
}

test "an entry says what its verdict rests on, and the drum's water isn't the site's" {
  tab = open_pour()
  text = ticket_a.replace("1042", "RB1042").replace("252 gal", "280 gal")
  tab.paste("Ticket text", "{text}\nTotal water: 360 gal\nXYZ 50 gal")
  tab.type("Left in the drum", "3")
  tab.type("Added on site", "1.25")
  expect remarks(tab) == ["1 off target."]
  tab.click("Go by the rows for this truck, line 9")
  tab.click("Leave out line 10")
  expect entries(tab) == ["RB1042 | Outside limits | 0.423 | 0.450 | 1.25 gal | 19 gal left"]
  expect remarks(tab) == ["1 off target. Left out 1 row with figures. Went by the rows."]

  tab.type("Added on site", "x")
  expect entries(tab) == ["RB1042 | Can’t pass yet | – | 0.450 | – | –"] and summary(tab)[3] == "–"
}

test "an emptied box keeps its entry, which brings the ticket back" {
  tab = open_three_trucks()
  empty_box(tab)
  tab.reload()
  expect entries(tab) == three_trucks
  tab.click("Open 1044")
  expect tab.value("Ticket text") == ticket_c and entries(tab) == three_trucks
}

test "text with no row isn't logged, and takes no entry's place" {
  tab = open_three_trucks()
  if each(false, true) { tab.click("Next truck") }
  for text in ["h", "he", "hello"] { tab.type("Ticket text", text) }
  expect entries(tab) == three_trucks
  paste_over(tab, numbered(1050))
  expect entries(tab)
    == three_trucks + ["1050 | Within limits | 0.417 | 0.450 | 0 gal | 24 gal left"]
}

test "Undo puts the log back as it was, and the next name with it" {
  tab = open_three_trucks()
  paste_over(tab, numbered(1050))
  tab.click("Undo")
  expect entries(tab) == three_trucks and tab.value("Ticket text") == ticket_c
  paste_over(tab, metric_ticket)
  expect entries(tab)[3].starts_with("Load 4 |")
}

test "Undo is withdrawn once it would take back work on another truck, here or in another tab" {
  tab = open_three_trucks()
  expect tab.is_visible("Undo")
  worker = if each(false, true) { open_tab("/") } else { tab }
  worker.click("Open 1042")
  worker.click("Add 1 gal on site")
  expect not tab.is_visible("Undo") and entries(tab)[0].contains("21 gal")
}

test "200 trucks are all listed, and a keystroke doesn't write them again" {
  set_time_limit(120s)
  var log = Log { last_place: 200 }
  for number in 1..=200 {
    load = Load { ticket: numbered(2000 + number), on_site: "{number % 50}" }
    log.trucks[number] = Truck { project: project().project, load }
  }

  tab = open_pour()
  tab.store(:local, "log", json.encode(log))
  tab.click("Open 2120")
  stored = tab.stored(:local, "log")
  tab.type("Added on site", "60")
  expect entries(tab).size == 200 and summary(tab) == ["99", "101", "0", "0.500"]
  expect entries(tab)[119] == "2120 | Outside limits | 0.500 | 0.450 | 60 gal | over by 36 gal"
  expect tab.stored(:local, "log") == stored and (tab.stored(:local, "answers")?.size else 0) < 2000
}
