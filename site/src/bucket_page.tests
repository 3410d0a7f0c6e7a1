import test_tabs { BrowserTab, css }
import ./page_helpers { figures, findings, headline, number_of, open_with }
import ./sample_tickets { plain_ticket }

with test_tabs

// Turns a band's height back into gallons, by comparing it with the sand's 70.144 gal.
fn is_drawn_as(tab: BrowserTab, selector: Str, gallons: F64) -> Bool {
  scale = 70.144 / number_of(tab, ".layer[data-kind=sand]", "height")
  (number_of(tab, selector, "height") * scale - gallons).abs() < 0.02
}

test "the bucket names every share, and keeps the absorbed water outside" {
  tab = open_with(plain_ticket)
  expect tab.texts(css(".share text"))
    == ["WATER", "250.0 gal", "SAND", "70.1 gal", "AIR", "1.0 gal"]
  expect tab.texts(css(".total .amount")) == ["299.6 gal"]
  expect tab.texts(css(".limit .amount")) == ["323.7 gal"]
  expect tab.texts(css(".left text")) == ["24 gal", "left"]
  expect tab.texts(css(".absorbed .amount")) == ["34.2 gal"]
  expect tab.texts(css(".thirst text")) == ["21.6 gal soaked up"]
}

test "the bands are to scale, and the allowance lies between the water and the limit" {
  tab = open_with(plain_ticket)
  expect is_drawn_as(tab, ".layer[data-kind=water]", 228.42)
  expect is_drawn_as(tab, ".layer[data-kind=admixture]", 1.0) and is_drawn_as(tab, ".room", 24.18)
  surface = number_of(tab, ".layer[data-kind=admixture]", "y")
  top_of_room = number_of(tab, ".room", "y")
  expect (top_of_room + number_of(tab, ".room", "height") - surface).abs() < 0.01
  expect tab.attribute(css(".limit path"), "d")?.contains(" {top_of_room} H") == true
}

test "the whole allowance can be poured in, and one more gallon fails the load" {
  tab = open_with(plain_ticket)
  tab.type("Left in the drum", "3")
  tab.type("Added on site", "15")
  tab.click("Add 5 gal on site")
  tab.click("Add 1 gal on site")
  expect tab.value("Added on site") == "21" and figures(tab) == ["0.450", "0.450", "0 gal"]
  expect findings(tab) == ["Add no more water: less than 1 gal is left."]
  expect is_drawn_as(tab, ".layer[data-kind=added_water]", 21.0)

  tab.click("Add 1 gal on site")
  expect headline(tab) == "Outside limits" and figures(tab) == ["0.452", "0.450", "1 gal"]
  expect tab.texts(css(".left text")) == ["1 gal", "over"] and is_drawn_as(tab, ".excess", 0.82)
}

test "site water that can't be read isn't taken for none" {
  tab = open_with(plain_ticket)
  tab.type("Added on site", each("-5", "5 buckets"))
  expect headline(tab) == "Can’t pass yet" and tab.is_disabled("Add 1 gal on site")
  expect tab.texts(css(".left text")) == ["?", "left"] and tab.count(css(".room")) == 0
}

test "site water on the ticket is counted, and she's told not to enter it again" {
  tab = open_with("{plain_ticket}\nWater added on site: 10 gal")
  expect figures(tab)[2] == "14 gal"
  expect tab.is_visible("The ticket’s 10.0 gal added later is already counted.")
}

test "an aggregate with no moisture is shown as unknown" {
  tab = open_with(plain_ticket.replace("6.0%", "    "))
  expect tab.texts(css(".share.unknown text")) == ["SAND", "unknown"]
  expect tab.texts(css(".absorbed .amount")) == ["at least 10.8 gal"]
}

test "each stream ends on its own layer, and the labels stand apart in the layers' order" {
  tab = open_with(plain_ticket)
  top_of_sand = number_of(tab, ".layer[data-kind=sand]", "y")
  top_of_water = number_of(tab, ".layer[data-kind=water]", "y")
  stream = tab.attribute(css("[data-kind=sand] .stream"), "d") else ""
  expect stream.contains(" {top_of_sand} H") and stream.contains(" V{top_of_water} ")

  heights =
    ["water", "sand", "admixture"].map(kind => number_of(tab, "[data-kind={kind}] .spout", "y"))
  expect heights[0] - heights[1] >= 37.9 and heights[1] - heights[2] >= 37.9
}

test "a screen reader is told what's in the bucket" {
  expect open_with(plain_ticket).attribute(css(".bucket"), "aria-label")
    == "A bucket with 299.6 gal of mixing water: SAND, 70.1 gal; WATER, 250.0 gal; AIR, 1.0 gal. "
      + "Dry aggregate soaks up 21.6 gal."
}

test "water that's typed in is named for where it came from, and ice lies with the plant's water" {
  rows = plain_ticket.replace("0.5%", "1.5%").cut_text("AIR").0
  tab = open_with("{rows}WATER REDUCING AGENT 128 oz 128 oz\nICE  83.4 lb  83.4 lb")
  tab.type("Left in the drum", "3")
  tab.type("Added on site", "7")
  expect tab.texts(css(".share .name"))
    == ["WATER", "ICE", "Left in the drum", "SAND", "WATER REDUCI…", "Added on site"]
  expect tab.attribute(css(".bucket"), "aria-label")
    == "A bucket with 341.1 gal of mixing water: Left in the drum, 3.0 gal; SAND, 70.1 gal; "
      + "WATER, 250.0 gal; WATER REDUCING AGENT, 1.0 gal; ICE, 10.0 gal; Added on site, 7.0 gal."
}

test "the bucket only looks final once there's a verdict, and only invites water after a pass" {
  tab = open_with(plain_ticket)
  names = css(".limit .name, .total .name")
  expect tab.texts(names) == ["Limit", "mixing water"] and tab.count(css(".left .good")) == 1
  tab.type("Cement tolerance", "1")
  expect tab.texts(css(".left text")) == ["24 gal", "left"] and tab.count(css(".left .good")) == 0
  tab.type("Cement tolerance", "")
  expect tab.texts(names) == ["Limit so far", "counted so far"]
}
