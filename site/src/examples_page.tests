import test_tabs { BrowserTab, css, open_tab }
import ./answers { Setting }
import ./page_helpers {
  asks_whose, empty_box, figures, findings, headline, is_over_by_six, open_with, paste_at_end,
}
import ./pour_helpers {
  a_with_20_gal, entries, open_decided, open_three_trucks, ratio_field, three_trucks,
}
import ./sample_tickets { plain_ticket, reprint, ticket_a }

with test_tabs

// The sand has 594.78 lb free and the stone 124.98. With 214 gal and 345 oz, that's 2,527.00 lb of
// the 2,754 lb that 6,120 lb of cement allows.
test "the first visit shows a load that passes" {
  tab = open_tab("/")
  expect tab.is_visible("Made-up example")
  expect headline(tab) == "Within limits" and figures(tab) == ["0.413", "0.450", "27 gal"]
}

// The sand has 476.92 lb free and the stone 79.80. With 211 gal and 36 oz, that's 2,318.81 lb of
// the 2,547.5 lb that 5,095 lb of cement allows.
test "the cryptic example can be talked through to a pass" {
  tab = open_tab("/")
  tab.click("Cryptic labels")
  tab.type("What line 4 is", "Fly ash or slag")
  tab.click("Confirm line 4")
  tab.click("Count as stone, line 6")
  tab.click("Count as liquid admixture, line 8")
  tab.click("No, it’s free (surface) moisture")
  expect findings(tab) == ["The moisture figures for CA-67 are incomplete."]
  tab.type("Free moisture of CA-67", "0.5")
  expect headline(tab) == "Within limits" and figures(tab) == ["0.456", "0.500", "27 gal"]
}

// The sand has 349.95 kg free and the stone takes 30.92. With 940.75 L, that's 1,259.79 kg, and
// 2,547 kg of cement allows 1,222.56.
test "the metric example fails on its water and on its slag" {
  tab = open_tab("/")
  tab.click("Too wet")
  expect figures(tab) == ["0.495", "0.480", "38 L"]
  expect findings(tab) == [
    "The load has 38 L more water than the ratio allows.",
    "Slag is 2.82% under its target, beyond the 1% allowed.",
  ]
}

test "her own ticket, pasted into an example, isn't judged by the example's limit or water" {
  tab = open_tab("/")
  tab.paste("Ticket text", plain_ticket)
  expect tab.value("Ticket text") == plain_ticket and not tab.is_visible("Made-up example")
  expect figures(tab) == ["0.417", "–", "–"]
}

test "playing with an example leaves her own truck alone" {
  tab = open_with(plain_ticket)
  tab.click("Too wet")
  tab.type("Highest water-cement ratio", "0.6")
  tab.click("Add 5 L on site")
  tab.click("Back to my ticket")
  expect figures(tab) == ["0.417", "0.450", "24 gal"]
}

test "limits that she types on her first visit judge her ticket, and later examples leave them" {
  tab = open_tab("/")
  tab.type(ratio_field, "0.42")
  tab.type("Water tolerance", "0.5")
  tab.paste("Ticket text", ticket_a)
  expect headline(tab) == "Outside limits" and figures(tab)[..2] == ["0.417", "0.420"]
  expect findings(tab) == ["WATER is 0.80% under its target, beyond the 0.5% allowed."]
  expect tab.value("Added on site") == ""

  tab.click("Wet sand")
  tab.type(ratio_field, "0.60")
  tab.click("Back to my ticket")
  expect tab.value(ratio_field) == "0.42"
}

type Route = button | paste | empty_then_paste | empty_then_type | another_example | reload | undo

fn leave_example(tab: BrowserTab, route: Route) {
  match route {
    :button => tab.click(css("#ticket-title + button"))
    :paste => tab.paste("Ticket text", ticket_a)
    :empty_then_paste => {
      empty_box(tab)
      tab.paste("Ticket text", ticket_a)
    }
    :empty_then_type => {
      empty_box(tab)
      tab.type("Ticket text", "T")
    }
    :another_example => {
      tab.click("Too wet")
      leave_example(tab, :button)
    }
    :reload => tab.reload()
    :undo => tab.click("Undo")
  }
}

fn settings(tab: BrowserTab) -> List<Text> { Setting.all.map(setting => tab.value(setting.label)) }

test "by every route, just the limits that she typed and didn't have become her project's" {
  set_time_limit(120s)
  route = each(Route.all)
  tab = open_tab("/")
  tab.click("Use my own ticket")
  tab.type("Cement tolerance", "1.5")
  tab.type("Aggregate tolerance", "")
  if route == :undo {
    tab.paste("Ticket text", ticket_a)
    tab.click("Next truck")
  }

  tab.click("Wet sand")
  for setting in Setting.all {
    if setting != :max_ratio { tab.type(setting.label, "0.5") }
  }

  tab.type("Admixture tolerance", "")
  tab.type("Left in the drum", "7")
  tab.click("Count fly ash and slag as cement")
  leave_example(tab, route)

  expect not tab.is_visible("Made-up example")
  expect settings(tab) == ["", "1.5", "0.5", "0.5", "3", "100"]
  expect tab.value("Left in the drum") == "" and tab.value("Added on site") == ""
  expect tab.is_checked("Count fly ash and slag as cement")
}

test "a label that she explains in an example stays there" {
  tab = open_tab("/")
  tab.click("Cryptic labels")
  tab.click("Count as stone, line 6")
  tab.type(ratio_field, "0.45")
  tab.paste("Ticket text", ticket_a.replace("STONE", "CA-67"))
  expect findings(tab)[0] == "1 row is unrecognized." and tab.value(ratio_field) == "0.45"
}

test "an example that's retyped stays an example, even with a logged truck's number" {
  set_time_limit(120s)
  tab = open_three_trucks()
  tab.click("Wet sand")
  tab.type("Ticket text", tab.value("Ticket text").replace("20931", "1042"))
  expect entries(tab) == three_trucks and headline(tab) == "Within limits"
  expect tab.is_visible("Made-up example")
}

test "nothing short of another whole ticket takes her own truck away from inside an example" {
  tab = open_with(plain_ticket)
  tab.type("Added on site", "30")
  tab.click("Wet sand")
  example = tab.value("Ticket text")
  empty_box(tab)
  tab.paste("Ticket text", each(example, "x"))
  tab.click("Back to my ticket")
  expect is_over_by_six(tab)
}

test "nor does her own ticket, pasted into an example" {
  tab = open_with(plain_ticket)
  tab.type("Added on site", "30")
  if each(false, true) { empty_box(tab) }
  tab.click("Wet sand")
  if each(false, true) { empty_box(tab) }
  tab.paste("Ticket text", plain_ticket)
  expect is_over_by_six(tab) and not tab.is_visible("Made-up example")
}

test "a ticket that's typed into the first visit's emptied example is her own" {
  tab = open_tab("/")
  empty_box(tab)
  tab.type("Ticket text", "T")
  expect not tab.is_visible("Made-up example") and tab.value("Added on site") == ""
}

test "three lines that are pasted into an example are hers, whatever they say, and two aren't" {
  set_time_limit(120s)
  tab = open_decided(ticket_a, "20", "Accepted")
  tab.click("Too wet")
  two_lines = "\nDriver: Sam\nSlump: 4 in"
  clipboard = each(ticket_a, reprint, two_lines, "{two_lines}\nSigned")
  paste_at_end(tab, clipboard)
  expect tab.is_visible("Made-up example") == (clipboard == two_lines)
  expect entries(tab)[0] == a_with_20_gal and asks_whose(tab) == (clipboard == reprint)
  if clipboard == ticket_a { expect figures(tab) == ["0.445", "0.450", "4 gal"] }
  if clipboard.ends_with("Signed") { expect findings(tab).has("No cement has been counted.") }
}
