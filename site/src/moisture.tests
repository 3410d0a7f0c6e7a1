test "wet sand is split by its dry weight, and only what's beyond the absorption is free" {
  expect split(10_600, :total(6, 1.5))
    == Split { solid: 10_000, absorbed: 150, free: 450, thirst: 0 }
}

test "stone that's drier than its absorption holds all of its water, and wants more" {
  expect split(10_050, :total(0.5, 2))
    == Split { solid: 10_000, absorbed: 50, free: 0, thirst: 150 }
}

test "free moisture has no absorption taken off it" {
  expect split(10_608, :free(4, 2)) == Split { solid: 10_000, absorbed: 200, free: 408, thirst: 0 }
  expect split(10_608, :free(4, none)) == Split { solid: 10_200, absorbed: 0, free: 408, thirst: 0 }
}

test "negative free moisture is thirst" {
  expect split(10_098, :free(-1, 2)) == Split { solid: 10_000, absorbed: 98, free: 0, thirst: 102 }
}

test "any split adds up to the wet weight" (wet: Mass, moisture: Moisture) {
  parts = split(wet, moisture)
  expect parts.solid + parts.absorbed + parts.free == wet
}
