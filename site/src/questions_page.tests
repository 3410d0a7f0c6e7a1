import test_tabs { css }
import ./page_helpers { figures, findings, headline, open_with }
import ./sample_tickets { plain_ticket }

with test_tabs

test "a ticket that says everything asks nothing" {
  expect open_with(plain_ticket).count(css(".question")) == 0
}

test "an unfamiliar row is shown, and isn't counted until she says what it is" {
  tab = open_with(plain_ticket.replace("FLY ASH", "FA     "))
  expect findings(tab) == ["1 row is unrecognized."] and figures(tab) == ["0.502", "0.450", "–"]
  expect tab.texts(css(".quoted code")) == ["FA 1,000 lb 1,020 lb"]
  expect tab.texts(css(".tag.unknown")) == ["Unknown"]

  tab.type("What line 4 is", "Fly ash or slag")
  expect headline(tab) == "Can’t pass yet"
  tab.click("Confirm line 4")
  expect figures(tab) == ["0.417", "0.450", "24 gal"] and tab.count(css(".question")) == 0
}

test "a guess takes one press, and so does leaving a row out" {
  tab = open_with("{plain_ticket}\nRECYCLED WATER  10 gal  10 gal\nLot 88")
  expect findings(tab) == ["2 rows are unrecognized."]
  tab.click("Count as plant water, line 9")
  tab.click("Leave out line 10")
  expect figures(tab)[2] == "14 gal" and tab.texts(css(".tag")).last() == "Left out"
}

test "a repeated row waits to be told from a second batch" {
  tab = open_with("{plain_ticket}\nCEMENT      5,000 lb    4,980 lb")
  expect figures(tab) == ["0.417", "0.450", "–"]
  expect tab.texts(css(".asked"))
    == ["Line 3 has the same label. Is this a second batch, or the same one again?"]
  tab.click("Leave out line 9")
  expect figures(tab)[2] == "24 gal"
}

test "a missing moisture stops a pass until it's typed, and again if it's spoiled" {
  tab = open_with(plain_ticket.replace("6.0%", "    "))
  expect findings(tab) == ["The moisture figures for SAND are incomplete."]
  tab.type("Total moisture of SAND", "6.0")
  expect headline(tab) == "Within limits" and figures(tab)[2] == "24 gal"
  tab.type("Total moisture of SAND", each("", "60", "-1", "wet"))
  expect headline(tab) == "Can’t pass yet" and figures(tab)[2] == "–"
}

test "total moisture needs its absorption too" {
  tab = open_with(plain_ticket.replace("6.0%             1.5%", "6.0%"))
  expect headline(tab) == "Can’t pass yet"
  tab.type("Absorption of SAND", "1.5")
  expect figures(tab)[2] == "24 gal"
}

// As free moisture, the sand has 780 lb and the stone 90, so there's 2,963.34 lb in all.
test "a moisture that could be either kind is asked about, and the answer matters" {
  tab = open_with(plain_ticket.replace("Total moisture", "Moisture      "))
  expect headline(tab) == "Can’t pass yet"
  expect findings(tab)[0] == "Say whether the ticket’s moisture is total or free."
  tab.click("Yes, it’s total moisture")
  expect figures(tab) == ["0.417", "0.450", "24 gal"]
  tab.click("No, it’s free (surface) moisture")
  expect figures(tab) == ["0.494", "0.450", "32 gal"] and headline(tab) == "Outside limits"
}

test "a bare list of numbers can be talked through to a verdict" {
  tab = open_with("Cement 1000 1000\nSand 2120 2120 6 1.5\nWater 300 300")
  tab.click("Water in L")
  tab.click("Yes, it’s total moisture")
  expect findings(tab) == ["The order of the columns needs confirming."]
  tab.click("They are target, actual, moisture and absorption")
  expect figures(tab) == ["0.390", "0.450", "60 L"]
  expect tab.texts(css(".extra .input span")) == ["L", "L"]
  tab.click("They are target, actual, moisture and absorption")
  expect findings(tab) == ["The order of the columns needs confirming."]
}

test "a wrong answer can be changed, and so can a label that was taken for granted" {
  tab = open_with(plain_ticket.replace("FLY ASH", "FA     "))
  expect tab.texts(css("#tally")) == ["5 counted, 1 unrecognized, 2 set aside."]
  tab.click("Leave out line 4")
  expect figures(tab)[0] == "0.502"

  tab.click(css(".readings summary"))
  tab.type("Reading of “FA 1,000 lb 1,020 lb”", "Fly ash or slag")
  expect figures(tab)[0] == "0.417"
  tab.type("Reading of “AIR 128 oz 128 oz”", "Not counted")
  expect figures(tab)[0] == "0.415"
  expect tab.texts(css("#tally")) == ["5 counted, 0 unrecognized, 3 set aside."]
}

// At 4% free the sand has 530 lb, and at -1.5% the stone takes 275.48, which leaves 2,347.86 lb.
test "stone can't be drier than oven-dry, so it can't soak up more than its absorption" {
  as_free = plain_ticket.replace("Total moisture", "Free moisture ").replace("6.0%", "4.0%")
  tab = open_with(as_free.replace(" 0.5%", "-4.5%"))
  expect findings(tab) == ["The moisture figures for STONE are incomplete."]
  tab.type("Free moisture of STONE", "-1.6")
  expect figures(tab)[2] == "–" and tab.count(css(".question [role=alert]")) == 1
  tab.type("Free moisture of STONE", "-1.5")
  expect figures(tab) == ["0.392", "0.450", "42 gal"]
}

test "each kind of unrecognized row is shown, in the margin and with its question" {
  (line, asked) = each(
    ("GRAVEL 9OO lb 9OO lb", "Its weights can’t be read."),
    ("HOT WATER 20 gal", "It has only one figure."),
    ("GGBS 20 gal 20 gal", "Fly ash or slag is weighed, but this is a volume."),
    ("GRAVEL 900 lb", "Stone needs a target and an actual weight, but this has one figure."),
  )
  tab = open_with("{plain_ticket}\n{line}")
  expect findings(tab) == ["1 row is unrecognized."] and tab.texts(css(".quoted code")) == [line]
  expect tab.texts(css(".asked"))[0].starts_with(asked)
  expect tab.texts(css(".margin li:nth-child(9) .tag")) == ["Unknown"]
}

test "a line's margin shows its unrecognized entry, and not its counted one" {
  tab = open_with("{plain_ticket}\nWater in truck: 2 gal   Extra water: 30 gal")
  expect tab.texts(css(".margin li:nth-child(9) .tag")) == ["Unknown"]
  expect tab.is_visible("The ticket’s 2.0 gal left in the drum is already counted.")
}

test "on a ticket that mixes the two systems, a solid's missing unit is asked for" {
  tab = open_with(
    plain_ticket.replace("5,000 lb    4,980 lb", "5,000       4,980   ").replace("oz", "mL")
  )
  expect figures(tab)[2] == "–"
  tab.click("CEMENT in lb")
  expect figures(tab)[2] == "25 gal"
}

test "a pass that rests on leaving out a garbled row says so" {
  tab = open_with("{plain_ticket}\nHOT WATER  5O gal  5O gal")
  tab.click("Leave out line 9")
  expect findings(tab)
    == ["Up to 24 gal more water may be added.", "You left out 1 row with figures."]
}

// Another 500 lb of cement allows 225 lb more water, which makes 51.16 gal.
test "a second cement is counted once she says that it's more" {
  tab = open_with("{plain_ticket}\nCEMENT III  500 lb  500 lb")
  expect tab.texts(css(".asked"))
    == ["Line 3 may be the same material. Is this more of it, or the same again?"]
  tab.click("Count as cement, line 9")
  expect figures(tab)[2] == "51 gal"
}

test "plain slag is asked about, and needs a moisture once she calls it stone" {
  stone = "STONE       12,200 lb   12,090 lb   0.5%             1.5%"
  tab = open_with(
    plain_ticket.replace(plain_ticket.lines()[5], "{stone}\nSLAG        6,000 lb    6,000 lb")
  )
  expect findings(tab) == ["1 row is unrecognized."] and figures(tab)[2] == "–"
  tab.type("What line 7 is", "Stone")
  tab.click("Confirm line 7")
  expect findings(tab) == ["The moisture figures for SLAG are incomplete."]
}

test "slag that's cement is asked about once for the project" {
  text = plain_ticket.replace("FLY ASH", "SLAG   ")
  tab = open_with(text)
  expect findings(tab) == ["1 row is unrecognized."]
  tab.click("Count as fly ash or slag, line 4")
  expect figures(tab) == ["0.417", "0.450", "24 gal"]
  tab.click("Next truck")
  tab.paste("Ticket text", text.replace("1042", "1043").replace("1,020", "1,019"))
  expect headline(tab) == "Within limits" and tab.count(css(".question")) == 0
}
