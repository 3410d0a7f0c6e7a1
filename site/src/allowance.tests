fn gallons_left(water_pounds: units.Amount) -> Allowance {
  allowance(Unit.pound.mass(water_pounds), Unit.pound.mass(6000), 0.45, :gallon)
}

// 6,000 lb of cement at 0.45 may have 2,700 lb of water, and ten gallons weigh 83.4 lb.
test "the allowance is rounded down, however close the next gallon is" {
  expect gallons_left(2616.6) == :remaining(10)
  expect gallons_left(2616.601) == :remaining(9)
}

test "a load exactly at its limit is within it, and a drop more is a gallon over" {
  expect gallons_left(2700) == :remaining(0)
  expect gallons_left(2700.001) == :over_by(1)
  expect gallons_left(2783.4) == :over_by(10)
}

test "a ratio just over 0.450 shows as 0.451" {
  expect ratio(2700, 6000) == 450
  expect ratio(2701, 6000) == 451
}
