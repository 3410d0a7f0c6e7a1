import test_tabs { BrowserTab, css }
import ./page_helpers { findings, open_with }
import ./sample_tickets { plain_ticket }

with test_tabs

// The percentage in an element's style, such as a bar's width, to the nearest whole number.
fn percent_in_style(tab: BrowserTab, selector: Str) -> Int? {
  style = try tab.attribute(css(selector), "style")
  (try (try style.cut(':').1).cut('%').0.trim().to_float()).round().to_int()
}

test "each aggregate is taken apart" {
  tab = open_with(plain_ticket)
  expect tab.texts(css(".aggregate[data-kind=sand] dd"))
    == ["13,000 lb", "195 lb (23.4 gal)", "585 lb (70.1 gal)"]
  expect tab.texts(css(".aggregate[data-kind=stone] dd"))
    == ["18,000 lb", "90 lb (10.8 gal)", "180 lb (21.6 gal)"]
  expect tab.texts(css(".aggregate[data-kind=stone] dt"))
    == ["Dry weight", "Absorbed", "Will soak up"]

  expect percent_in_style(tab, "[data-kind=sand] .bar .absorbed") == 25
  expect percent_in_style(tab, "[data-kind=sand] .bar .free") == 75
  expect percent_in_style(tab, "[data-kind=stone] .bar .thirst") == 23
}

test "with free moisture alone, no absorbed water is made up" {
  tab = open_with("Item  Target  Actual  Free moisture\nSAND  10400 lb  10400 lb  4%")
  expect tab.texts(css(".aggregate dd")) == ["10,000 lb", "Not given", "400 lb (48.0 gal)"]
  expect tab.texts(css(".bucket .absorbed .amount")) == ["amount not given"]
}

test "every ingredient's departure is listed, and those out of tolerance are marked" {
  tab = open_with("{plain_ticket}\nWater in truck: 2 gal")
  tab.type("Cement tolerance", "1")
  expect tab.texts(css(".departure"))
    == ["−0.40%", "+2.00% out", "+0.59%", "−0.61%", "−0.80%", "0.00%", "–"]
  expect tab.texts(css(".tolerance")) == ["±1%", "±1%", "±2%", "±2%", "±3%", "±3%"]
  expect tab.texts(css("#departures tbody tr:has(.off) td"))[..3]
    == ["FLY ASH", "1,000 lb", "1,020 lb"]
  expect percent_in_style(tab, "#departures tr[aria-rowindex='2'] .needle") == 40
}

test "a ticket with no ingredients says so" {
  tab = open_with("Hello")
  expect tab.is_visible("No sand or stone has been counted.")
  expect tab.is_visible("No ingredient has been counted.")
}

test "the sums are set out in full" {
  tab = open_with(plain_ticket)
  tab.type("Added on site", "10")
  expect tab.texts(css(".sums dd")) == [
    "70.1 gal", "250.0 gal", "1.0 gal", "10.0 gal", "−21.6 gal", "309.6 gal",
    "4,980 lb", "1,020 lb", "0.431",
    "323.7 gal", "−309.6 gal", "14 gal",
  ]
}

test "the copied report has the verdict, the sums, what was left out and the ticket" {
  text = "{plain_ticket}\nXJ-9  5 oz  5 oz"
  tab = open_with(text)
  tab.click("Leave out line 9")
  tab.click("Copy report")
  expect tab.copied() == """
    Within limits
    Up to 24 gal more water may be added.
    You left out 1 row with figures.

    SAND: 70.1 gal
    WATER: 250.0 gal
    AIR: 1.0 gal
    Soaked up by dry aggregate: −21.6 gal
    Mixing water: 299.6 gal

    CEMENT: 4,980 lb
    FLY ASH: 1,020 lb
    2,498 lb of water ÷ 6,000 lb, rounded up: 0.417

    0.450 × 6,000 lb allows: 323.7 gal
    Less the mixing water: −299.6 gal
    Allowance left, rounded down: 24 gal

    SAND: 6% total moisture, 1.5% absorption
    STONE: 0.5% total moisture, 1.5% absorption

    Not counted, line 9: XJ-9 5 oz 5 oz

    The ticket:
    {text}
    """
}

test "something that was batched against a target of zero fails the load" {
  tab = open_with("{plain_ticket}\nRETARDER  0 oz  30 oz")
  expect tab.texts(css(".departure.off")) == ["Unplanned"]
  expect findings(tab) == ["RETARDER was batched, but its target is zero."]
}
