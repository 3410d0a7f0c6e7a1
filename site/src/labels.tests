fn familiar(label: Str) -> Kind? {
  found = meaning(label)
  if found.is_familiar { found.kind } else { none }
}

test "common labels are familiar" {
  expect familiar("CEMENT TYPE I/II") == :cement and familiar("Fly Ash Class F") == :supplement
  expect familiar("#57STONE") == :stone and familiar("20 mm coarse agg.") == :stone
  expect familiar("Fine Aggregate") == :sand and familiar("COLD H2O") == :water
  expect familiar("Water in Truck") == :drum_water
  expect familiar("Water added on site") == :added_water
}

test "a phrase isn't read as its words" {
  expect familiar("WATER REDUCER") == :admixture and familiar("Slag cement") == :supplement
}

test "a label with a strange word is only guessed at" {
  expect meaning("HOLCIM CEMENT") == Meaning { kind: :cement, is_familiar: false }
  expect meaning("Water repellent") == Meaning { kind: :water, is_familiar: false }
  expect meaning("CA-67") == Meaning { kind: :stone, is_familiar: false }
}

test "a label that could be two things has no guess" {
  label = each("FA", "Slag sand", "Cement/fly ash", "XJ-9", "")
  expect meaning(label) == Meaning { kind: none, is_familiar: false }
}
