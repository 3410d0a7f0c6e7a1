import ./helpers { kilograms, sound_load, weighed }

const usual = Limits { max_ratio: 0.4 }

fn judged(items: [Ingredient], on_site: units.Amount = 0) -> Judgment {
  judge(items, Extra { on_site: kilograms(on_site) }, usual, :liter)
}

test "a load passes up to its limit, and fails beyond it" {
  expect judged(sound_load()).allowance == :remaining(30)
  expect judged(sound_load(), on_site: 30).verdict == :passes
  expect judged(sound_load(), on_site: 30.1).verdict == :fails_limits
}

test "one ingredient outside its tolerance fails a load that has water to spare" {
  var items = sound_load()
  items[0].target = 810
  judgment = judged(items)
  expect judgment.verdict == :fails_limits and judgment.allowance == :remaining(30)
  expect judgment.off_target.map(item => item.label) == ["Cement"]
}

test "missing moisture leaves a load undecided, with no allowance" {
  var items = sound_load()
  items[3].moisture = none
  judgment = judged(items)
  expect judgment.verdict == :undecided and judgment.allowance is none
  expect judgment.doubts == [:no_moisture("Stone")]
}

test "a load that can't be concrete is undecided" {
  (cement, water) = (weighed(:cement, 1000), weighed(:water, 300))
  sand = weighed(:sand, 5000, moisture: :free(0, none))
  expect judged([]).doubts == [:no_cement]
  expect judged([cement, water]).doubts == [:too_little_aggregate]
  expect judged([cement, sand]).doubts == [:too_little_water]
}

test "nothing passes without a limit" {
  expect judge(sound_load(), Extra {}, Limits {}, :liter).doubts == [:no_limit]
}
