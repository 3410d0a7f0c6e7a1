// Follows a plant's own total of water to the verdict. The rows come to 299.56 gal.
import ./draw_helpers { reviewed }

test "a load whose own total is well above its rows gets no allowance" {
  expect reviewed("Total water: 360 gal", 8).judgment.allowance is none
}
