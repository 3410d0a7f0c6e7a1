// The figures on a ticket, and the one unit of mass that all the sums are done in.

// A figure as it's printed or typed. No truck carries 200,000 of any unit.
pub type Number = Decimal(3)
pub type Amount = Number where 0 <= it <= 200_000
pub type Percent = Number where 0 <= it <= 100

// 100%, counted in a Percent's own thousandths.
pub const whole = 100_000

// A mass in micrograms. Every Amount of every Unit is a whole number of them, so adding rows up
// loses nothing, and a load that's exactly at its limit is seen to be.
pub type Mass = Int where 0 <= it <= 1_000_000_000_000_000

pub type System = us | metric

// A volume is weighed as water, at 8.34 lb to the gallon. The pound is taken as 453.6 g so that
// the gallon is exact too, which only shows on a ticket that mixes the two systems.
pub table Unit | symbol: Str | system: System | is_volume: Bool | milligrams: Int {
  pound        | "lb"        | :us            | false           | 453_600
  gallon       | "gal"       | :us            | true            | 3_783_024
  fluid_ounce  | "oz"        | :us            | true            | 29_555
  kilogram     | "kg"        | :metric        | false           | 1_000_000
  liter        | "L"         | :metric        | true            | 1_000_000
  milliliter   | "mL"        | :metric        | true            | 1_000
}

claim Unit.gallon.milligrams * 100 == Unit.pound.milligrams * 834
claim Unit.liter.milligrams == Unit.kilogram.milligrams
claim Unit.liter.milligrams == Unit.milliliter.milligrams * 1000

// There are 128 fluid ounces in a gallon, and an ounce is rounded up to the milligram.
claim Unit.fluid_ounce.milligrams == (Unit.gallon.milligrams + 127) / 128

pub fn System.weight_unit(self) -> Unit {
  claim result.system == self and result is :pound | :kilogram

  if self == :us { :pound } else { :kilogram }
}

pub fn System.water_unit(self) -> Unit {
  claim result.system == self and result is :gallon | :liter

  if self == :us { :gallon } else { :liter }
}

pub fn Unit.mass(self, amount: Amount) -> Mass { amount.units * @milligrams }

// The mass of exactly one of this unit.
pub fn Unit.one(self) -> Mass {
  claim result == @mass(1)

  @milligrams * 1000
}

// Returns `mass * parts / out_of`, rounded down.
pub fn fraction_down(mass: Mass, parts: Int, out_of: Int) -> Int {
  require 0 <= parts <= out_of and 0 < out_of <= 1_000_000_000_000
  claim result * out_of <= mass * parts < (result + 1) * out_of
  claim 0 <= result <= mass

  Int(i128(mass) * parts / out_of)
}

// Returns `mass * parts / out_of`, rounded up.
pub fn fraction_up(mass: Mass, parts: Int, out_of: Int) -> Int {
  require 0 <= parts <= out_of and 0 < out_of <= 1_000_000_000_000
  claim (result - 1) * out_of < mass * parts <= result * out_of
  claim 0 <= result <= mass

  mass - fraction_down(mass, out_of - parts, out_of)
}

expect Unit.gallon.mass(100) == Unit.pound.mass(834)
expect Unit.liter.mass(2.5) == Unit.milliliter.mass(2500)
expect fraction_down(10, 1, 3) == 3 and fraction_up(10, 1, 3) == 4 and fraction_up(9, 1, 3) == 3
