import test_tabs { css }
import ./page_helpers { figures, findings, headline, open_with }
import ./sample_tickets { plain_ticket }

with test_tabs

test "a sound load passes, with its allowance rounded down" {
  tab = open_with(plain_ticket)
  expect headline(tab) == "Within limits"
  expect figures(tab) == ["0.417", "0.450", "24 gal"]
  expect findings(tab) == ["Up to 24 gal more water may be added."]
  expect tab.texts(css(".margin .tag"))
    == ["Columns", "Cement", "Ash, slag", "Sand", "Stone", "Water", "Admixture"]
}

test "a tighter ratio fails the load, and says by how much" {
  tab = open_with(plain_ticket)
  tab.type("Highest water-cement ratio", "0.40")
  expect headline(tab) == "Outside limits"
  expect findings(tab) == ["The load has 12 gal more water than the ratio allows."]
  expect tab.texts(css("#verdict dt")) == ["Water ÷ cement", "Limit", "Over by"]
}

test "each tolerance is applied to its own ingredients" {
  tab = open_with(plain_ticket.replace("128 oz      128", "130 oz      128"))
  tab.type("Cement tolerance", "1")
  expect findings(tab) == ["FLY ASH is 2.00% over its target, beyond the 1% allowed."]
  tab.type("Cement tolerance", "2")
  tab.type("Aggregate tolerance", "0.6")
  tab.type("Water tolerance", "0.7")
  tab.type("Admixture tolerance", "1.5")
  expect findings(tab) == [
    "STONE is 0.61% under its target, beyond the 0.6% allowed.",
    "WATER is 0.80% under its target, beyond the 0.7% allowed.",
    "AIR is 1.54% under its target, beyond the 1.5% allowed.",
  ]
}

test "the project decides what counts as cement and as water" {
  tab = open_with(plain_ticket)
  tab.type("Water in liquid admixtures", "0")
  expect figures(tab) == ["0.415", "0.450", "25 gal"]
  tab.click("Count fly ash and slag as cement")
  expect figures(tab) == ["0.500", "0.450", "30 gal"] and headline(tab) == "Outside limits"
}

test "a limit that's blank or mistyped takes the pass away" {
  tab = open_with(plain_ticket)
  tab.type("Highest water-cement ratio", each("", "45", "0.4.5"))
  expect headline(tab) == "Can’t pass yet" and figures(tab) == ["0.417", "–", "–"]
  expect findings(tab) == ["Enter the project’s highest water-cement ratio."]

  tab.type("Highest water-cement ratio", ".45")
  tab.type("Water tolerance", "three")
  expect findings(tab) == ["“Water tolerance” needs a number that’s in range."]
  expect tab.is_visible("Enter 0 to 100.")
}

test "text that isn't a ticket gets no verdict" {
  expect headline(open_with("Dear Sam, see you on Monday.")) == "Can’t pass yet"
}

test "a paste that's far too long is refused" {
  tab = open_with(plain_ticket.repeat(100))
  expect headline(tab) == "Waiting for a ticket"
  expect tab.is_visible("That’s too long to be one ticket. Paste just one.")
}
