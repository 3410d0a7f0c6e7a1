import test_tabs
import ./page_helpers { empty_box, paste_over }
import ./pour_helpers { downloaded, entries_in_file, open_pour, open_three_trucks, three_trucks }
import ./sample_tickets { ticket_a, ticket_b }

with test_tabs

test "the file has a heading, and each truck's figures, flag, note and reasons" {
  tab = open_pour()
  expect tab.is_disabled("Download log")
  tab.paste("Ticket text", ticket_a)
  tab.click("Accepted")
  tab.type("Added on site", "30")
  paste_over(tab, ticket_b)
  tab.click("Rejected")
  tab.type("Note", `Too wet, "sent back"`)

  reason = "The load has 6 gal more water than the ratio allows."
  expect downloaded(tab).map(row => row.join("|")) == [
    "Ticket|Verdict|Ratio|Limit|Added on site|Allowance|Remarks|Decision|Note|Reasons",
    "1042|Outside limits|0.459|0.450|30 gal|over by 6 gal||Accepted, but not within limits||{reason}",
    "1043|Outside limits|0.459|0.450|0 gal|over by 6 gal||Rejected|Too wet, \"sent back\"|{reason}",
  ]
}

test "it has her own trucks as the page lists them, even from an example or an emptied box" {
  tab = open_three_trucks()
  if each(false, true) { tab.click("Too wet") } else { empty_box(tab) }
  expect entries_in_file(tab) == three_trucks
  expect downloaded(tab)[3][9] == "The moisture figures for SAND are incomplete."
}

test "a spreadsheet can't run a note, split it or change a ticket's number" {
  tab = open_pour()
  tab.paste("Ticket text", ticket_a.replace("1042", "0042").replace("6.0%", "0.0%"))
  tab.click("These figures are right for this truck, line 5")
  tab.paste("Note", "=1+1\nand more")
  [_, row] = downloaded(tab) else panic("there should be one truck")
  expect (row[0], row[6], row[8]) == ("'0042", "Dryness confirmed.", "'=1+1\nand more")
}
