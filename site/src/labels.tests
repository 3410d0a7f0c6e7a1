fn familiar(label: Str) -> Kind? {
  found = meaning(label)
  if found.is_familiar { found.kind } else { none }
}

test "common labels are familiar" {
  expect familiar("CEMENT TYPE I/II") == :cement and familiar("Fly Ash Class F") == :supplement
  expect familiar("#57STONE") == :stone and familiar("20 mm coarse agg.") == :stone
  expect familiar("Fine Aggregate") == :sand and familiar("COLD H2O") == :water
  expect familiar("Water in Truck") == :drum_water
  expect familiar("Water added on site") == :added_water
}

test "a phrase isn't read as its words" {
  expect familiar("WATER REDUCER") == :admixture and familiar("Slag cement") == :supplement
}

test "a label with a strange word is only guessed at" {
  expect meaning("HOLCIM CEMENT") == Meaning { kind: :cement, is_familiar: false }
  expect meaning("Water repellent") == Meaning { kind: :water, is_familiar: false }
  expect meaning("Slag") == Meaning { kind: :supplement, is_familiar: false }
  expect meaning("CA-67") == Meaning { kind: :stone, is_familiar: false }
}

test "a label that could be two things has no guess" {
  label = each("FA", "Slag sand", "Cement/fly ash", "XJ-9", "")
  expect meaning(label) == Meaning { kind: none, is_familiar: false }
}

// These are counted without a question, and the proofs take their meanings on trust.
test "every familiar name is of the right kind" {
  (kind, names) = each(
    (Kind.cement, "Cement, CEM, Portland, OPC"),
    (Kind.supplement, "Fly ash, Flyash, PFA, Slag cement, GGBS, GGBFS"),
    (Kind.supplement, "Silica fume, Microsilica, Pozzolan, Metakaolin"),
    (Kind.sand, "Sand, Fine aggregate, Fine agg"),
    (Kind.stone, "Stone, Gravel, Rock, Limestone, Granite, Coarse aggregate, Coarse agg"),
    (Kind.water, "Water, WTR, H2O"),
    (Kind.ice, "Ice"),
    (Kind.admixture, "Admixture, Admix, Air, AEA, Retarder, Accelerator, WRA, MRWR, HRWR"),
    (Kind.admixture, "Plasticizer, Superplasticizer, Water reducer, Water reducing, Water red"),
    (Kind.dry_additive, "Fiber, Fibers, Fibre, Fibres"),
    (Kind.drum_water, "Truck water, Drum water, Wash water, Washout water"),
    (Kind.added_water, "Site water, Jobsite water, Job water, Temper water"),
  )
  for name in names.split(',') { expect (name, familiar(name)) == (name, kind) }
}
