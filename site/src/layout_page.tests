import test_tabs { css, open_tab }
import ./page_helpers { open_with, plain_ticket }

with test_tabs

test "no example is cut off, on a phone or a laptop" {
  set_time_limit(120s)
  tab = open_tab("/")
  for width in [360, 1024, 1280] {
    tab.resize(width, 800)
    for example in ["Wet sand", "Cryptic labels", "Too wet"] {
      tab.click(example)
      expect not tab.overflows_horizontally(css("html"))
      expect not tab.overflows_horizontally(css("#departures div:has(> table)"))
    }
  }
}

test "a phone's bar follows the verdict" {
  tab = open_with(plain_ticket)
  tab.resize(390, 800)
  bar = css(".verdict-bar b, .verdict-bar > span")
  expect tab.texts(bar) == ["Within limits", "24 gal left"]
  tab.type("Cement tolerance", "1")
  expect tab.texts(bar) == ["Outside limits", "1 off target"]
  tab.type("Added on site", "30")
  expect tab.texts(bar) == ["Outside limits", "6 gal over"]
  tab.type("Added on site", "x")
  expect tab.texts(bar) == ["Can’t pass yet", "See why"]
}

test "random use never breaks the page" {
  set_time_limit(120s)
  tab = open_tab("/")
  tab.click("Cryptic labels")
  tab.run_random_steps(80)
}
