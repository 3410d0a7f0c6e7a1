// The page's lists of words differ from place to place. These are the owner's cases of that.
import test_tabs { css }
import ./page_helpers { asked, figures, is_held, open_with, paste_correction }
import ./sample_tickets { ticket_a, with_column }

with test_tabs

const unfamiliar = "This label is unfamiliar. What is it?"

test "“wtr” is a familiar label" {
  (text, ratio, left) = each(
    (ticket_a.replace("WATER", "WTR  "), "0.417", "24 gal"),
    ("{ticket_a}\nSite wtr: 10 gal", "0.431", "14 gal"),
  )
  expect figures(open_with(text)) == [ratio, "0.450", left]
}

test "“wat” isn't, and “allowance” doesn't make a line a remark" {
  tab = open_with(
    each(
      ticket_a.replace("WATER", "WAT  "),
      "{ticket_a}\nSite wat: 10 gal",
      "{ticket_a}\nAllowance: 24 gal",
    )
  )
  expect is_held(tab) and asked(tab) == [unfamiliar]
}

test "“wat” does name a plant's total" {
  tab = open_with("{ticket_a}\nTotal wat: 360 gal")
  expect is_held(tab)
    and asked(tab)[0]
      .starts_with("The plant’s total is 360 gal of water, but the rows come to 299.6 gal.")
}

test "a line or a column of water that's allowed or withheld asks nothing" {
  tab = open_with(
    each(
      "{ticket_a}\n{each("Allowed", "Withheld")}: 24 gal",
      with_column(each("Allowance", "Withheld"), "30 gal"),
    )
  )
  expect figures(tab) == ["0.417", "0.450", "24 gal"] and tab.count(css(".question")) == 0
}

test "a column of retempering water is a second amount" {
  tab = open_with(with_column("Retemper", "30 gal"))
  expect is_held(tab) and asked(tab)[0].starts_with("It has a second amount")
}

test "after added water on its line, what's withheld asks nothing, and a total is in doubt" {
  text = "{ticket_a}\nWater added on site: 20 gal   Withheld: 4 gal"
  tab = open_with(text)
  expect figures(tab) == ["0.445", "0.450", "4 gal"]
  paste_correction(tab, text.replace("Withheld: 4 gal", "Total: 30 gal"))
  expect is_held(tab) and asked(tab)[0].contains("its amount is in doubt")
}
