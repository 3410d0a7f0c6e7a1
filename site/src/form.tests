// The claims say which field goes where, and leave the reading of a number to these tests.

test "any amount of water reads back as it's typed" (amount: Amount) {
  expect read_water(" {amount} ") == amount and read_water("{amount}".with_commas()) == amount
}

test "any tolerance reads back, with or without its sign" (tolerance: Percent) {
  var project = Project {}
  project.settings[:water_tolerance] = "{tolerance}{each("", "%", " % ")}"
  expect limits_of(project) == Limits { water_tolerance: tolerance }
}

test "any ratio reads back, with a point or a comma" (limit: MaxRatio) {
  typed = "{limit}".without_trailing_zeros()
  expect read_ratio(typed) == limit and read_ratio(typed.replace(".", ",")) == limit
}

test "a ratio with too many places isn't rounded to a looser one" {
  expect read_ratio("0.4495") is none
}
