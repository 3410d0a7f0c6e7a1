import csv
import test_tabs { BrowserTab }
import ./page_helpers { figures, hold_backspace, retype }
import ./pour_helpers { entries, offers, open_pour, ticket_a, ticket_c }

with test_tabs

fn delete_lower_half(tab: BrowserTab) {
  retype(tab, "FLY ASH" + (tab.value("Ticket text").cut_text("FLY ASH").1 else ""), "")
}

const wet = "1042 | Outside limits | 0.477 | 0.450 | 0 gal | over by 20 gal"

test "a ticket that's erased in steps is logged with its correction" {
  set_time_limit(120s)
  tab = open_pour()
  tab.paste("Ticket text", ticket_a.replace("6.0% ", "4.55%"))
  retype(tab, "4.55", "9")
  expect entries(tab) == [wet]

  if each(false, true) {
    hold_backspace(tab)
  } else {
    delete_lower_half(tab)
    tab.type("Ticket text", "")
  }

  tab.paste("Ticket text", ticket_c)
  expect entries(tab)[0] == wet and offers(tab) == ["Use 9% from 1042"]
  tab.click("Download log")
  expect csv.rows(tab.downloads()[0].text(), ',')[1][..6].join(" | ") == wet
  tab.reload()
  expect entries(tab)[0] == wet
  tab.click("Open 1042")
  expect tab.value("Ticket text") == ticket_a.replace("6.0% ", "9%")
  expect figures(tab) == ["0.477", "0.450", "20 gal"]
}
