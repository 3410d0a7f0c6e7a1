// Follows a ticket that doesn't print every row's unit to the units that its rows are counted in.
import ./draw_helpers { project }
import ./review { Review }
import ./ticket

fn reviewed(text: Str) -> Review { review.of(ticket.read(text), project()) }

// At 0.45 these leave room for 173.1 gal.
const bare_solids = "CEMENT  6000  6000\nSAND  13700  13780  7.0\nSTONE  18200  18090  2.0"

fn under(weights_unit: Str, rows: Str) -> Text {
  "Material  Target {weights_unit}  Actual {weights_unit}  Free Moist\n{bare_solids}\n{rows}"
}

test "gallons of water aren't counted as the heading's pounds" {
  expect reviewed(under("(lb)", "WATER(gal)  200  200")).judgment.allowance == :over_by(27)
  text = each(
    under("(lb/gal)", "WATER  200  200"),
    under("(lb)", "WATER  1400  1400\nWater in truck: 30"),
  )
  expect reviewed(text).judgment.allowance is none
}
