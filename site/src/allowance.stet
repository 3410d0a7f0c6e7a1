// The ratio of water to cement, and how much more water its limit allows.
import ./units { Number, Unit }

// A project's highest ratio of water to cement. The range catches 45 typed for 0.45.
pub type MaxRatio = Number where 0.2 <= it <= 1

// Both are whole gallons or liters.
pub type Allowance = remaining(Int) | over_by(Int)

// This is the limit itself, with no division to round. The masses are in the same unit.
pub spec fn is_within_ratio(water: Int, cement: Int, limit: MaxRatio) -> Bool {
  water * 1000 <= cement * limit.units
}

// The most water that this much cement may have.
pub fn most_water(cement: Int, limit: MaxRatio) -> Int {
  require cement >= 0
  claim is_within_ratio(result, cement, limit) and not is_within_ratio(result + 1, cement, limit)

  Int(i128(cement) * limit.units / 1000)
}

pub fn allowance(water: Int, cement: Int, limit: MaxRatio, unit: Unit) -> Allowance {
  require cement >= 0
  claim (result is :remaining(_)) == is_within_ratio(water, cement, limit)

  // Adding all that remains keeps the load within its limit, and one more unit wouldn't.
  claim if result is :remaining(count) {
    count >= 0
      and is_within_ratio(water + count * unit.one(), cement, limit)
      and not is_within_ratio(water + (count + 1) * unit.one(), cement, limit)
  }

  // An excess is rounded up, so a load is never said to be over by nothing.
  claim if result is :over_by(count) {
    count >= 1
      and is_within_ratio(water - count * unit.one(), cement, limit)
      and not is_within_ratio(water - (count - 1) * unit.one(), cement, limit)
  }

  room = most_water(cement, limit) - water
  count = room.floor_div(unit.one())
  if room >= 0 { :remaining(count) } else { :over_by(-count) }
}

// The ratio in thousandths. It's rounded up, so a load that's over never shows as at its limit.
pub fn ratio(water: Int, cement: Int) -> i128 {
  require water >= 0 and cement > 0
  claim every limit: MaxRatio {
    (result <= limit.units) == is_within_ratio(water, cement, limit)
  }

  claim (result - 1) * cement < water * 1000 <= result * cement

  (i128(water) * 1000 + cement - 1) / cement
}
