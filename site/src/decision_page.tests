import test_tabs { css }
import ./page_helpers { figures, headline, paste_over }
import ./pour_helpers { decisions, entries, notes, open_pour, open_three_trucks, three_trucks }
import ./sample_tickets { ticket_a, ticket_b }

with test_tabs

const flag = "Accepted, but not within limits"

test "a truck that she accepted earlier is flagged once it's outside its limits" {
  tab = open_pour()
  tab.paste("Ticket text", ticket_a)
  tab.click("Accepted")
  expect decisions(tab) == ["Accepted"] and tab.count(css(".flag")) == 0

  tab.type("Added on site", "30")
  expect headline(tab) == "Outside limits" and figures(tab) == ["0.459", "0.450", "6 gal"]
  expect decisions(tab) == [flag] and tab.texts(css(".decision .flag")) == [flag]

  paste_over(tab, ticket_b)
  expect tab.value("Note") == "" and tab.attribute("Undecided", "aria-pressed") == "true"
  tab.click("Rejected")
  tab.type("Note", `Too wet, "sent back"`)
  tab.reload()
  expect decisions(tab) == [flag, "Rejected"] and notes(tab) == ["", `Too wet, "sent back"`]
  expect tab.texts(css(".flagged")) == ["{flag}: 1 truck"]
}

test "a decision changes no verdict, and can be taken back" {
  tab = open_three_trucks()
  tab.click("Accepted")
  tab.click("Open 1042")
  tab.click("Rejected")
  expect decisions(tab) == ["Rejected", "", flag] and entries(tab) == three_trucks
  expect headline(tab) == "Within limits"

  tab.click(each("Undecided", "Rejected"))
  expect decisions(tab) == ["", "", flag]
}

test "the same truck keeps both notes, and is flagged in the question" {
  tab = open_three_trucks()
  tab.click("Open 1043")
  tab.click("Accepted")
  tab.type("Note", "Engineer agreed.")
  tab.click("Next truck")
  tab.paste("Ticket text", ticket_b.replace("Truck 7", "Truck 8"))
  expect tab.texts(css(".same-truck .flag")) == [flag]
  tab.type("Note", "Reprinted.")
  tab.click("Same truck as load 2")
  expect tab.value("Note") == "Engineer agreed.\nReprinted." and decisions(tab) == ["", flag, ""]
}

test "there's nothing to decide about an example or an empty box" {
  tab = open_three_trucks()
  expect tab.is_visible("Accepted")
  tab.click(each("Wet sand", "Next truck"))
  expect not tab.is_visible("Accepted")
}
