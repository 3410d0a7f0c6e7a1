import test_tabs { css }
import ./page_helpers {
  asked, empty_box, figures, findings, headline, is_held, open_with, paste_correction, paste_over,
}
import ./sample_tickets { plain_ticket }

with test_tabs

const by_rows = "Go by the rows for this truck, line 9"

test "a higher total shows both amounts, and going by the rows changes no sum" {
  (line, amounts) = each(
    ("Total water: 360 gal", "360 gal of water, but the rows come to 299.6 gal."),
    ("Total water: 309 gal", "309 gal of water, but the rows come to 299.6 gal."),
    ("Actual water: 3,000 lb", "3,000 lb of water, but the rows come to 2,498.3 lb."),
  )
  tab = open_with("{plain_ticket}\n{line}")
  expect is_held(tab) and tab.texts(css(".question code")) == [line]
  expect findings(tab) == ["The plant’s total on line 9 is more water than the rows come to."]
  expect asked(tab)[0].starts_with("The plant’s total is {amounts}")

  tab.click(by_rows)
  expect headline(tab) == "Within limits" and figures(tab) == ["0.417", "0.450", "24 gal"]
  tab.click(by_rows)
  expect is_held(tab)
}

test "site water neither answers a higher total nor unsettles her answer, and nor does a reload" {
  tab = open_with("{plain_ticket}\nTotal water: 309 gal")
  tab.type("Added on site", "10")
  expect is_held(tab)
  tab.click(by_rows)
  tab.type("Added on site", "20")
  tab.reload()
  expect figures(tab)[2] == "4 gal"
}

test "a lower total, a design figure, a trim and a ratio ask nothing" {
  tab = open_with(plain_ticket)
  for line in [
    "Total water: 308 gal",
    "Total water: 250 gal",
    "Design water: 360 gal",
    "Trim water: 30 gal",
    "Actual W/C 0.52",
    "Design 310.0 gl   Actual 298.0 gl   To Add: 12.0 gl",
  ] {
    paste_correction(tab, "{plain_ticket}\n{line}")
    expect (line, tab.count(css(".question")), figures(tab)[2]) == (line, 0, "24 gal")
  }
}

test "a footer gives away a lost row, and going by the rows lapses if either amount changes" {
  rows = plain_ticket.lines().filter(line => not line.starts_with("SAND")).join("\n")
  text = "{rows}\nDesign 310.0 gl   Actual 298.0 gl   To Add: 12.0 gl"
  tab = open_with(text)
  expect is_held(tab) and asked(tab)[0].contains("the rows come to 229.4 gal")
  tab.click("Go by the rows for this truck, line 8")
  expect figures(tab) == ["0.319", "0.450", "94 gal"]

  paste_correction(tab, each(text.replace("298.0", "299.0"), text.replace("250 gal", "249 gal")))
  expect is_held(tab)
  paste_correction(tab, text)
  expect is_held(tab)
}

test "going by the rows is for one truck" {
  text = "{plain_ticket}\nTotal water: 360 gal"
  tab = open_with(text)
  tab.click(by_rows)
  paste_over(tab, text.replace("1042", "1043"))
  expect is_held(tab)
}

const sand_is_right = "These figures are right for this truck, line 5"
const stone_is_right = "These figures are right for this truck, line 6"

test "dry sand is confirmed for one truck, and the sums are then as printed" {
  text = plain_ticket.replace("6.0%", "0.0%")
  tab = open_with(text)
  expect is_held(tab)
    and asked(tab)[0]
      .starts_with("At 0% total moisture, 1.5% absorption, this sand has no free water.")
  tab.click(sand_is_right)
  tab.reload()
  expect headline(tab) == "Within limits" and figures(tab) == ["0.285", "0.450", "119 gal"]

  tab.click("Next truck")
  tab.paste("Ticket text", text.replace("1042", "1043"))
  expect is_held(tab)
}

fn with_stone_absorption(percent: Str) -> Text {
  plain_ticket.replace("0.5%             1.5%", "0.5%             {percent}%")
}

test "thirsty stone is confirmed from over 2 points, and again when its figures change" {
  tab = open_with(with_stone_absorption("2.5"))
  expect figures(tab) == ["0.387", "0.450", "45 gal"] and tab.count(css(".question")) == 0
  paste_correction(tab, with_stone_absorption("2.6"))
  expect is_held(tab)
  tab.click(stone_is_right)
  expect figures(tab) == ["0.384", "0.450", "47 gal"]
  paste_correction(tab, with_stone_absorption("5.1"))
  expect is_held(tab)
}

test "typed figures are confirmed too, and each new one is confirmed afresh" {
  tab = open_with(plain_ticket.replace("6.0%             1.5%", ""))
  tab.type("Absorption of SAND", "1.5")
  tab.type("Total moisture of SAND", "0")
  expect is_held(tab)
  tab.click(sand_is_right)
  expect figures(tab)[2] == "119 gal"
  tab.type(each("Absorption of SAND", "Total moisture of SAND"), "0.5")
  expect is_held(tab)
}

test "confirmations wait in an emptied box for their own ticket, and no other" {
  set_time_limit(120s)
  text = "{plain_ticket.replace("6.0%", "0.0%")}\nTotal water: 360 gal"
  tab = open_with(text)
  tab.click(sand_is_right)
  tab.click(by_rows)
  for _ in 0..each(0, 5) { tab.press_in("Ticket text", "backspace") }
  empty_box(tab)
  tab.type("Added on site", "10")
  tab.reload()
  tab.paste("Ticket text", text)
  expect figures(tab)[2] == "109 gal"

  empty_box(tab)
  tab.paste("Ticket text", text.replace("1042", "1043"))
  expect figures(tab)[2] == "–" and tab.count(css(".open")) == 2
}
