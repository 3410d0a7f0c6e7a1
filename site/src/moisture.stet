// Separates a wet aggregate from the water that it carries.
import ./units { Mass, Number, fraction_down, fraction_up, whole }

// Even soaked lightweight stone holds less than 40%, so a higher figure is a misprint.
pub type Content = Number where 0 <= it <= 40

// Plants print a negative free moisture for stone that's dry enough to soak water up.
pub type FreeContent = Number where -10 <= it <= 40

// Tickets give moisture in one of two ways, and often don't say which.
pub type Basis = total | free

// Total moisture and absorption are percentages of the oven-dry weight. Free moisture leaves out
// what's absorbed, and is a percentage of the saturated, surface-dry weight. It needs no
// absorption, which then only says how much water is inside.
pub type Moisture =
  | total(content: Content, absorption: Content)
  | free(content: FreeContent, absorption: Content?)

// The first three add up to the wet weight. `thirst` is what the aggregate's empty pores will
// draw out of the mix.
pub data Split { solid: Mass, absorbed: Mass, free: Mass, thirst: Mass }

// The water on the surface is exactly `wet * surplus / wet_parts`.
pub fn Moisture.surplus(self) -> Int {
  match self {
    :total(content, absorption) => content.units - absorption.units
    :free(content, _) => content.units
  }
}

pub fn Moisture.wet_parts(self) -> Int {
  match self {
    :total(content, _) => whole + content.units
    :free(content, _) => whole + content.units
  }
}

// Free water is rounded up and thirst down, by under a microgram, so neither flatters the load.
pub fn split(wet: Mass, moisture: Moisture) -> Split {
  claim result.solid + result.absorbed + result.free == wet
  claim result.free == 0 or result.thirst == 0

  // Only the moisture beyond the absorption is mixing water.
  spec mixing = result.free - result.thirst
  claim if moisture is :total(content, absorption) {
    is_rounded_up(mixing, wet * (content.units - absorption.units), 100_000 + content.units)
  }

  claim if moisture is :free(content, _) {
    is_rounded_up(mixing, wet * content.units, 100_000 + content.units)
  }

  // Stone that isn't saturated gives the mix nothing.
  claim if moisture is :total(content, absorption) and content <= absorption { result.free == 0 }

  // The solid is the oven-dry weight, so all the water that isn't free is the absorbed water.
  claim if moisture is :total(content, _) {
    is_rounded_down(result.solid, wet * 100_000, 100_000 + content.units)
  }

  claim if moisture is :free(content, some(absorption)) {
    wet_parts = (100_000 + content.units) * (100_000 + absorption.units)
    is_rounded_down(result.solid, wet * min(100_000 * 100_000, wet_parts), wet_parts)
  }

  claim if moisture is :free(_, none) { result.absorbed == 0 }

  surplus = moisture.surplus()
  free = fraction_up(wet, max(surplus, 0), moisture.wet_parts())
  thirst = fraction_down(wet, max(-surplus, 0), moisture.wet_parts())
  solid = min(dry_weight(wet, moisture), wet - free)
  Split { solid, absorbed: wet - free - solid, free, thirst }
}

spec fn is_rounded_up(rounded: Int, numerator: Int, denominator: Int) -> Bool {
  (rounded - 1) * denominator < numerator <= rounded * denominator
}

spec fn is_rounded_down(rounded: Int, numerator: Int, denominator: Int) -> Bool {
  rounded * denominator <= numerator < (rounded + 1) * denominator
}

// With free moisture and no absorption, the water inside can't be told from the stone.
fn dry_weight(wet: Mass, moisture: Moisture) -> Mass {
  absorption = match moisture {
    :total(_, _) => 0
    :free(_, some(absorption)) => absorption.units
    :free(_, none) => return wet
  }

  wet_parts = moisture.wet_parts() * (whole + absorption)
  fraction_down(wet, min(whole * whole, wet_parts), wet_parts)
}

// More absorption never means more mixing water.
pub proof fn absorption_never_adds_water(wet: Mass, content: Content, low: Content, high: Content) {
  require low <= high
  claim split(wet, :total(content, high)).free <= split(wet, :total(content, low)).free
}
