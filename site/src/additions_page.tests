import test_tabs { BrowserTab, css }
import ./page_helpers {
  asked, figures, findings, headline, is_held_at, open_with, paste_correction, quoted,
}
import ./sample_tickets { ticket_a }

with test_tabs

type Place = above | below

fn open_beside(text: Str, place: Place) -> BrowserTab {
  open_with(if place == :above { "{text}\n{ticket_a}" } else { "{ticket_a}\n{text}" })
}

test "added water or ice is asked about, whatever else its line says" {
  set_time_limit(120s)
  line = each(
    "Water added to adjust slump: 30 gal",
    "Gallons added on job: 30",
    "Gal added at job: 30",
    "Held water added on site: 30 gal",
    "Trim water added: 30 gal",
    "Water added to reach design slump: 30 gal",
    "Temp 72 F   Extra water 30 gal",
    "W/C: 0.42   Additional water: 30 gal",
    "W/C 0.42   Ice: 250 lb",
  )
  tab = open_beside(line, each(Place.above, Place.below))
  expect is_held_at(tab, "0.417") and quoted(tab) == [line.words().list().join(" ")]

  tab.click(css(".row-question .primary"))
  expect headline(tab) == "Outside limits" and figures(tab) == ["0.459", "0.450", "6 gal"]
  expect findings(tab) == ["The load has 6 gal more water than the ratio allows."]
}

test "figures on the line below those words are asked about too" {
  (caption, numbers) =
    each(("Water Added (gal)", "30"), ("Slump   Air   Water Added", "4.0     6.0   30"))
  tab = open_beside("{caption}\n{numbers}", each(Place.above, Place.below))
  expect is_held_at(tab, "0.417")
    and quoted(tab) == [caption, numbers].map(it => it.words().list().join(" "))
}

test "so is an actual amount below them, which is a plant's total anywhere else" {
  line = each("Actual water: 30 gal", "Design 24 gal   Actual 30 gal")
  tab = open_beside(line, :below)
  expect figures(tab)[2] == "24 gal" and tab.count(css(".question")) == 0

  paste_correction(tab, "{ticket_a}\nWater added on site\n{line}")
  expect is_held_at(tab, "0.417")
    and quoted(tab) == ["Water added on site", line.words().list().join(" ")]
  tab.click("Count as water added later, line 10")
  expect headline(tab) == "Outside limits" and figures(tab) == ["0.459", "0.450", "6 gal"]
}

test "plainly worded site water is counted without a question" {
  tab = open_beside("Water added on site: 30 gal", each(Place.above, Place.below))
  expect headline(tab) == "Outside limits" and figures(tab) == ["0.459", "0.450", "6 gal"]
}

test "a plant's totals and trims, a plain limit, a blank and a warning ask nothing" {
  footer = """
    Load Total: 39124 lb   Design 0.458   Water/Cement 0.441 T   Design 310.0 gl   Actual 298.0 gl   To Add: 12.0 gl
    Slump: 4.00 in   Water in Truck: 0.0 gl   Adjust Water: 0.0 gl / Load   Trim Water: -1.0 gl / CYD
    Max water added on site: 12 gal
    Water added on site: ______ gal
    Any water added is at the customer's own risk
    """
  tab = open_beside(footer, :below)
  expect headline(tab) == "Within limits" and figures(tab) == ["0.417", "0.450", "24 gal"]
  expect findings(tab) == ["Up to 24 gal more water may be added."]
  expect tab.count(css(".question")) == 0
}

test "added water that's left out is asked about again on the next truck, and the verdict says so" {
  line = "Gallons added on job: 30 (driver)"
  tab = open_beside(line, :below)
  tab.click("Leave out line 9")
  left_out = findings(tab)

  tab.click("Next truck")
  tab.paste("Ticket text", "{ticket_a.replace("1042", "1043")}\n{line}")
  expect is_held_at(tab, "0.417") and quoted(tab) == [line]
  expect left_out == ["Up to 24 gal more water may be added.", "You left out 1 row with figures."]
}

test "a limit, or an amount that's in doubt, is asked about and can't be counted" {
  set_time_limit(120s)
  line = each(
    "Note: Max water added on site: 12 gal",
    "Water added on site: 12 gal maximum at 10:42",
    "Water added on site: 5 (max 12 gal)",
    "Water that may be added: 12 gal",
    "Water added on site: 20 + 10 gal",
    "Water added on site: 30 gal 4.0",
    "Ice (lb) 30 4.0",
    "Water added on site: ____ gal Truck 7",
    "Hot water: target 9 gal, actual 9 gal, added 30 gal",
  )
  tab = open_beside(line, :below)
  expect is_held_at(tab, "0.417") and quoted(tab) == [line]
  expect tab.texts(css(".row-question button, .row-question select")) == ["Leave out"]
}

test "added water doesn't take its unit from the table's heading" {
  in_pounds = ticket_a.replace("Actual      ", "Actual (lb) ")
  tab = open_with("{in_pounds}\nWater added on site: 30")
  expect is_held_at(tab, "0.417")
  tab.click("Water added on site in gal")
  expect figures(tab) == ["0.459", "0.450", "6 gal"]
}

test "the amount is told from a slump on the same line, and is confirmed" {
  tab = open_beside("Water added to reach 5 in slump: 10 gal", :below)
  expect is_held_at(tab, "0.417")
    and asked(tab) == ["Is 10 gal what actually went in, and on no other line?"]
  tab.click("Count as water added later, line 9")
  expect headline(tab) == "Within limits" and figures(tab) == ["0.431", "0.450", "14 gal"]
}

test "one figure under its caption can be counted, in the caption's unit" {
  tab = open_beside("Water Added (gal)\n30", each(Place.above, Place.below))
  expect asked(tab) == ["Is 30 gal what actually went in, and on no other line?"]
  tab.click(css(".row-question .primary", text: "Count as water added later"))
  expect figures(tab) == ["0.459", "0.450", "6 gal"]
}

test "of several figures under a caption none is counted, and she enters the water herself" {
  tab = open_beside("Slump   Air   Water Added\n4.0     6.0   30", :below)
  expect tab.texts(css(".row-question button, .row-question select")) == ["Leave out"]
  tab.type("Added on site", "30")
  tab.click("Leave out line 10")
  expect figures(tab) == ["0.459", "0.450", "6 gal"]
}

test "water that's told of twice is asked about, even under a label that's remembered" {
  (again, question) = each(
    ("Gallons added on job: 10", "Line 9 has the same amount. Is this more, or the same again?"),
    ("Total water added: 14 gal", "Is 14 gal what actually went in, and on no other line?"),
  )
  tab = open_beside(again, :below)
  tab.click("Count as water added later, line 9")
  tab.click("Next truck")

  tab.paste(
    "Ticket text",
    "{ticket_a.replace("1042", "1043")}\nWater added on site: 10 gal\nWater in drum: 4 gal\n{again}",
  )
  expect figures(tab) == ["0.436", "0.450", "–"] and asked(tab) == [question]
  tab.click("Leave out line 11")
  expect figures(tab) == ["0.436", "0.450", "10 gal"]
}
