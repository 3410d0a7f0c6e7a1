import test_tabs { BrowserTab, css, open_tab, wait }
import ./page_helpers { open_with, paste_over }
import ./pour_helpers { entries, open_pour }
import ./sample_tickets { plain_ticket, ticket_b }

with test_tabs

test "no example is cut off, on a phone or a laptop" {
  set_time_limit(120s)
  tab = open_tab("/")
  for width in [360, 1024, 1280] {
    tab.resize(width, 800)
    for example in ["Wet sand", "Cryptic labels", "Too wet"] {
      tab.click(example)
      expect not tab.overflows_horizontally(css("html"))
      expect not tab.overflows_horizontally(css("#departures div:has(> table)"))
    }
  }
}

test "a phone's bar follows the verdict" {
  tab = open_with(plain_ticket)
  tab.resize(390, 800)
  bar = css(".verdict-bar b, .verdict-bar > span")
  expect tab.texts(bar) == ["Within limits", "24 gal left"]
  tab.type("Cement tolerance", "1")
  expect tab.texts(bar) == ["Outside limits", "1 off target"]
  tab.type("Added on site", "30")
  expect tab.texts(bar) == ["Outside limits", "6 gal over"]
  tab.type("Added on site", "x")
  expect tab.texts(bar) == ["Can’t pass yet", "See why"]
}

fn drop_to(tab: BrowserTab, selector: Str) -> F64 {
  (tab.bounding_box(css(selector)).y - tab.bounding_box(css(".masthead")).y).round()
}

test "the log fits every screen and the paper, and pushes neither the ticket nor the verdict down" {
  set_time_limit(120s)
  tab = open_pour()
  tab.resize(each(320, 390, 1024, 1280), 800)
  tab.paste("Ticket text", ticket_b)
  verdict_drop = drop_to(tab, "#verdict")
  tab.click("Accepted")
  tab.type("Note", "Unbroken{"-".repeat(80)}")
  tab.click("New pour")
  ticket_drop = drop_to(tab, "#ticket")
  tab.click("Undo")
  for number in 1..=5 { paste_over(tab, ticket_b.replace("1043", "200{number}")) }
  expect drop_to(tab, "#ticket") == ticket_drop and drop_to(tab, "#verdict") == verdict_drop

  tab.click("Log of 6 trucks")
  wait(1s)
  expect 0.0 <= tab.bounding_box(css("#log-title")).y < 600.0
  latest = tab.bounding_box(css("#log tbody tr:last-child"))
  expect latest.y + latest.height <= 800.0
  expect not tab.overflows_horizontally(css("html"))
  expect not tab.overflows_horizontally(css("#log div:has(> table)"))

  tab.click("Next truck")
  expect tab.is_visible("Print")
  tab.resize(740, 300)
  tab.set_printing(true)
  expect entries(tab).size == 6
    and tab.texts(css("#log td .flag")) == ["Accepted, but not within limits"]
  expect tab.bounding_box(css("#log")).height > tab.bounding_box(css("#log table")).height
  expect not tab.overflows_horizontally(css("#log div:has(> table)"))
}

test "random use never breaks the page" {
  set_time_limit(120s)
  tab = open_tab("/")
  tab.click("Cryptic labels")
  tab.run_random_steps(80)
}
