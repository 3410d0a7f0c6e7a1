// Writes masses and ratios the way that an inspector reads them.
import ./account { Account }
import ./allowance
import ./units { Number, System, Unit }

// Writes a count of tenths, hundredths or thousandths, as in "1,234.5".
pub fn fixed(count: i128, places: Int) -> Text {
  digits = "{count.abs()}".pad_start(places + 1, fill: '0')
  point = digits.size - places
  sign = if count < 0 { "−" } else { "" }
  fraction = if places == 0 { "" } else { ".{digits[point..]}" }
  "{sign}{digits[..point].with_commas()}{fraction}"
}

// A mass as a number of some unit, to the nearest last place.
pub fn count_of(mass: Int, unit: Unit, places: Int) -> Text {
  fixed((i128(mass) * 10.pow(places) + unit.one() / 2) / unit.one(), places)
}

pub fn water(mass: Int, system: System) -> Text {
  "{count_of(mass, system.water_unit(), 1)} {system.water_unit().symbol}"
}

pub fn weight(mass: Int, system: System) -> Text {
  "{count_of(mass, system.weight_unit(), 0)} {system.weight_unit().symbol}"
}

pub fn whole_units(count: Int, system: System) -> Text {
  "{count.with_commas()} {system.water_unit().symbol}"
}

pub fn number(value: Number) -> Text { "{value}".without_trailing_zeros().with_commas() }

pub fn amount(value: Number, unit: Unit) -> Text { "{number(value)} {unit.symbol}" }

pub fn ratio(sums: Account) -> Text? {
  if sums.cement > 0 { fixed(allowance.ratio(sums.water, sums.cement), 3) } else { none }
}

pub fn departure(hundredths: Int) -> Text {
  "{if hundredths > 0 { "+" } else { "" }}{fixed(hundredths, 2)}%"
}

expect water(Unit.pound.mass(10_425.5), :us) == "1,250.1 gal"
expect weight(Unit.kilogram.mass(2119.5), :metric) == "2,120 kg"
expect amount(14_000, :pound) == "14,000 lb" and amount(0.5, :liter) == "0.5 L"
expect departure(-5) == "−0.05%" and departure(0) == "0.00%" and departure(101) == "+1.01%"
