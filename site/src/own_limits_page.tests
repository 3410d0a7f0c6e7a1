import test_tabs { BrowserTab, css }
import ./page_helpers { figures, headline, open_with, paste_over }
import ./pour_helpers { entries, open_pour, open_three_trucks, ratio_field, three_trucks }
import ./sample_tickets { numbered, plain_ticket, second_ticket, ticket_a, ticket_b }

with test_tabs

const use_limits = "Use the project’s limits"

test "a truck keeps its limits, and a change goes to the open truck and to those yet to come" {
  tab = open_pour()
  tab.paste("Ticket text", ticket_a)
  tab.type("Added on site", "20")
  tab.click("Next truck")
  tab.type(ratio_field, "0.50")
  tab.paste("Ticket text", ticket_b)
  expect headline(tab) == "Within limits" and figures(tab) == ["0.459", "0.500", "30 gal"]
  expect entries(tab)[0] == three_trucks[0] and not tab.is_visible(use_limits)

  tab.click("Open 1042")
  tab.reload()
  expect figures(tab) == ["0.445", "0.450", "4 gal"] and tab.value(ratio_field) == "0.45"
  expect tab.texts(css(".other-limits p"))
    == ["This truck’s limits differ from the project’s. The project’s ratio is 0.500."]
  tab.click(use_limits)
  expect figures(tab)[2] == "40 gal" and not tab.is_visible(use_limits)

  tab.type(ratio_field, "0.48")
  paste_over(tab, numbered(1050))
  expect entries(tab) == [
    "1042 | Within limits | 0.445 | 0.480 | 20 gal | 25 gal left",
    "1043 | Within limits | 0.459 | 0.500 | 0 gal | 30 gal left",
    "1050 | Within limits | 0.417 | 0.480 | 0 gal | 45 gal left",
  ]
}

test "going back to a truck doesn't bring its old limits back for the project" {
  tab = open_three_trucks()
  tab.type(ratio_field, "0.50")
  tab.click("Open 1042")
  tab.type("Water tolerance", "5")
  paste_over(tab, numbered(1050))
  expect tab.value(ratio_field) == "0.50" and tab.value("Water tolerance") == "5"
}

fn offers_limits_in_1042(tab: BrowserTab) -> Bool {
  tab.click("Open 1042")
  tab.is_visible(use_limits)
}

test "any limit can differ, but not just in how it's written" {
  (field, typed, differs) = each(
    (ratio_field, ".450", false),
    ("Water tolerance", "3 %", false),
    ("Water tolerance", "2", true),
    ("Water tolerance", "x", true),
  )
  tab = open_three_trucks()
  tab.type(field, typed)
  expect offers_limits_in_1042(tab) == differs
}

test "whether fly ash counts is a limit too" {
  tab = open_three_trucks()
  tab.click("Count fly ash and slag as cement")
  expect offers_limits_in_1042(tab) and entries(tab) == three_trucks
  tab.click(use_limits)
  expect figures(tab)[0] == "0.536"
}

test "a new project changes no truck that she has left, and Undo brings both sets of limits back" {
  tab = open_three_trucks()
  tab.click("Next truck")
  tab.click("New project")
  expect entries(tab) == three_trucks and tab.value(ratio_field) == ""

  tab.type(ratio_field, "0.50")
  tab.click("Open 1042")
  expect not tab.is_visible("Undo")
  tab.click("New project")
  expect entries(tab) == ["1042 | Can’t pass yet | – | – | 20 gal | –"] + three_trucks[1..]
  tab.click("Undo")
  expect entries(tab) == three_trucks and tab.has_text(css(".other-limits"), "0.500")
}

test "a limit from an example changes no truck that she leaves or goes back to" {
  tab = open_three_trucks()
  tab.click("Open 1042")
  tab.click("Wet sand")
  tab.type("Cement tolerance", "0.1")
  if each(false, true) { tab.click("Open 1042") } else { tab.paste("Ticket text", numbered(1050)) }
  expect entries(tab)[..3] == three_trucks
  tab.click("Next truck")
  expect tab.value("Cement tolerance") == "0.1"
}

test "a new project forgets the limits and the labels, unless that's undone" {
  tab = open_with(plain_ticket.replace("FLY ASH", "ASH-2  "))
  tab.click("Count as fly ash or slag, line 4")
  tab.press_in("Ticket text", "ctrl+a")
  tab.paste("Ticket text", second_ticket.replace("FLY ASH", "ASH-2  "))
  tab.click("New project")
  expect figures(tab) == ["0.504", "–", "–"] and tab.value("Cement tolerance") == "1"
  tab.click(css(".toast:first-child button", text: "Undo"))
  expect figures(tab) == ["0.418", "0.450", "23 gal"]
}
