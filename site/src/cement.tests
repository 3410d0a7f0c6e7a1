// Cement sets the allowance, so nothing may be added to it by mistake.
import ./draw_helpers { reviewed }

// Each of these once raised the allowance from 24 gal to about 290.
test "cement that's listed again under another label isn't counted unasked" {
  again = each("Cement Type I  5,000 lb  4,980 lb", "Portland: target 5000 lb, actual 4990 lb")
  expect reviewed(again, 8).judgment.allowance is none
}

test "nor is slag that's sold as stone" {
  stone = each(
    "COARSE SLAG  5,000 lb  5,000 lb",
    "#57 SLAG  5,000 lb  5,000 lb",
    "SLAG  5,000 lb  5,000 lb  0.0%  2.5%",
  )
  expect reviewed(stone, 8).judgment.allowance is none
}
