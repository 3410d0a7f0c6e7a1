// The owner's cases of a second amount on a line. Ticket A leaves 24 gal, and 30 more are too many.
import test_tabs { css }
import ./page_helpers { asked, figures, is_held, open_with }
import ./sample_tickets { ticket_a, with_column }

with test_tabs

test "a second amount of water or ice on a line is asked about" {
  set_time_limit(120s)
  text = each(
    ticket_a.replace("250 gal", "250 gal +30 gal"),
    with_column(each("Job water", "Wash water", "Manual"), "30 gal"),
    with_column("Ice", "250 lb"),
    "{ticket_a}\nWater added on site: 20 gal; 10 gal",
    "{ticket_a}\nWater added on site:  10 gal  20 gal",
    "{ticket_a}\nWater added on site: 10 gal; 10 gal; 10 gal",
  )
  tab = open_with(text)
  expect is_held(tab) and asked(tab).size == 1
}

test "a zero, the plant's workings and a row's target ask nothing" {
  (text, ratio, left) = each(
    (with_column("Job water", "0 gal"), "0.417", "24 gal"),
    (with_column("Variance", "-2 gal"), "0.417", "24 gal"),
    (with_column("Actual Wat", "250 gal", sand: "70 gal"), "0.417", "24 gal"),
    ("{ticket_a}\nSITE WATER  15 gal      15 gal", "0.438", "9 gal"),
  )
  tab = open_with(text)
  expect figures(tab) == [ratio, "0.450", left] and tab.count(css(".question")) == 0
}
