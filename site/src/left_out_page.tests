import test_tabs { BrowserTab }
import ./page_helpers { figures, findings, headline, paste_over, quoted }
import ./pour_helpers { entries, open_pour, remarks }
import ./sample_tickets { ticket_a }

with test_tabs

const reclaim = "RECLAIM     250         250 MAN"

const with_reclaim =
  "{ticket_a.replace("Target      Actual      ", "Target (lb) Actual (lb) ")}\n{reclaim}"

fn asks_about_row(tab: BrowserTab) -> Bool {
  headline(tab) == "Can’t pass yet" and quoted(tab) == ["RECLAIM 250 250 MAN"]
}

test "a row that can't be read is left out of one truck alone, and its verdict and entry say so" {
  tab = open_pour()
  tab.paste("Ticket text", with_reclaim)
  tab.click("Leave out line 9")
  tab.type("Added on site", "30")
  expect figures(tab) == ["0.459", "0.450", "6 gal"]
  expect findings(tab).last() == "You left out 1 row with figures."
  expect remarks(tab) == ["Left out 1 row with figures."]

  paste_over(tab, with_reclaim.replace("1042", "1043"))
  expect asks_about_row(tab) and entries(tab)[0].ends_with("over by 6 gal")
  tab.click("New pour")
  tab.reload()
  tab.paste("Ticket text", with_reclaim.replace("1042", "1044"))
  expect asks_about_row(tab)
}

test "such a row is asked about even if an earlier release remembered it" {
  tab = open_pour()
  project =
    `"settings":[["max_ratio","0.45"]],"boilerplate":["RECLAIM 250 250 MAN","12 Quarry Road"]`
  tab.store(:local, "answers", `{"project":{` + project + "}}")
  tab.paste("Ticket text", "{with_reclaim}\n12 Quarry Road")
  expect asks_about_row(tab)
}
