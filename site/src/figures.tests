fn read(line: Str) -> List<(Number?, Unit?, Bool)> {
  trailing(words.of(line)).map(figure => (figure.number, figure.unit, figure.is_percent))
}

test "thousands and decimals are read in both styles" {
  expect read_number("14,080") == 14_080 and read_number("1,234.5") == 1234.5
  expect read_number("4,5") == 4.5 and read_number("0,450") == 0.45
  expect read_number("1.234,5") == 1234.5
  expect read_number(".45") == 0.45 and read_number("-0.20") == -0.2 and read_number("+3.") == 3
}

test "a garbled number isn't guessed at" {
  text = each("", ".", "-", "14,O80", "1.2.3", "1,23,4", "1,234.5,6", "--4", "1e3", "4 5")
  expect read_number(text) is none
}

test "any amount reads back as it prints" (amount: units.Amount) {
  expect read_number("{amount}") == amount
  expect read_number("{amount}".with_commas()) == amount
}

test "units and percent signs are found, whether or not they touch the number" {
  expect read("SAND 14,108 lb 14080LB* -0.20% 4.50 % M") == [
    (14_108, :pound, false),
    (14_080, :pound, false),
    (-0.2, none, true),
    (4.5, none, true),
  ]
}

test "a dash is a blank, and numbers before the last word of a label aren't figures" {
  expect read("57 STONE 3/4 -- 20 fl oz") == [(none, none, false), (20, :fluid_ounce, false)]
  expect read("SAND 14 tons") == []
}

expect has_amount(words.of("Driver added 5 gal at the pump"))
expect not has_amount(words.of("Mix 4000 psi, 6% air"))

// The proofs take a printed unit on trust, and the wrong one can be eight times too light.
test "every spelling of a unit is read as that unit" {
  (unit, spellings) = each(
    (Unit.pound, "lb LBS pound pounds #"),
    (Unit.gallon, "gal gals GL gallon Gallons"),
    (Unit.fluid_ounce, "oz ozs floz ounces"),
    (Unit.kilogram, "kg KGS"),
    (Unit.liter, "L lt ltr liter liters litre litres"),
    (Unit.milliliter, "mL"),
  )
  for name in spellings.words() {
    expect read("X 20 {name} 19{name}") == [(20, unit, false), (19, unit, false)]
  }
}
