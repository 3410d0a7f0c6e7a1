// Reloading, two tabs, and storage that fails.
import test_tabs { css, open_tab }
import ./page_helpers { figures, headline, open_with, paste_over }
import ./pour_helpers { entries, names, open_three_trucks, three_trucks }
import ./sample_tickets { plain_ticket, unnumbered_gravel }

with test_tabs

test "the truck and the limits are still there after a reload" {
  tab = open_with(plain_ticket)
  tab.type("Added on site", "10")
  tab.reload()
  expect figures(tab) == ["0.431", "0.450", "14 gal"] and tab.value("Added on site") == "10"
}

test "water that's added in two tabs is all counted in both" {
  first = open_with(plain_ticket)
  second = open_tab("/")
  first.click("Add 5 gal on site")
  second.click("Add 1 gal on site")
  expect figures(first)[2] == "18 gal" and figures(second)[2] == "18 gal"
}

test "the page still works when the browser can't save" {
  tab = open_with(plain_ticket)
  tab.set_storage_full(true)
  tab.type("Added on site", "30")
  expect headline(tab) == "Outside limits"
}

test "the page says when it can't save, goes on working, and saves it all once it can" {
  tab = open_three_trucks()
  tab.set_storage_full(true)
  tab.click("Open 1042")
  paste_over(tab, unnumbered_gravel)
  expect tab.has_text(css("#log .alert"), "This browser can’t save the log")
  expect entries(tab)[..3] == three_trucks and names(tab)[3] == "Load 4"

  tab.set_storage_full(false)
  tab.type("Added on site", "1")
  expect tab.count(css("#log .alert")) == 0
  tab.reload()
  expect entries(tab)[..3] == three_trucks and names(tab)[3] == "Load 4"
}

test "it says so if the saved log can't be read" {
  tab = open_three_trucks()
  tab.store(:local, "log", "garbage")
  tab.reload()
  expect names(tab) == ["1044"]
    and tab.is_visible("The log that this browser had saved can’t be read.")
}

test "two tabs that take turns keep one log" {
  first = open_three_trucks()
  second = open_tab("/")
  second.click("Open 1042")
  first.click("Add 1 gal on site")
  paste_over(second, unnumbered_gravel)
  first.click("Remove 1044")
  second.click("Add 5 gal on site")
  expect entries(first) == entries(second)
  expect entries(first) == [
    "1042 | Within limits | 0.446 | 0.450 | 21 gal | 3 gal left",
    three_trucks[1],
    "Load 4 | Within limits | 0.424 | 0.450 | 5 gal | 19 gal left",
  ]
}
