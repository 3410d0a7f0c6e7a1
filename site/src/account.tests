import ./helpers { kilograms, sound_load, weighed }

test "the water is the plant's, the sand's free water and the admixture, less the stone's thirst" {
  account = add_up(sound_load(), Extra {}, Limits {})
  expect account.shares.map(share => share.water) == [kilograms(90), kilograms(300), kilograms(10)]
  expect account.thirst == kilograms(30) and account.absorbed == kilograms(60)
  expect account.water == kilograms(370) and account.cement == kilograms(1000)
}

test "water from the drum and the site is counted" {
  extra = Extra { in_drum: kilograms(5), on_site: kilograms(20) }
  expect add_up(sound_load(), extra, Limits {}).water == kilograms(395)
}

test "a project can leave out fly ash, and count only part of an admixture as water" {
  limits = Limits { counts_supplements: false, admixture_water: 60 }
  account = add_up(sound_load(), Extra {}, limits)
  expect account.water == kilograms(366) and account.cement == kilograms(800)
}

test "dry stone can't soak up more water than there is" {
  items = [weighed(:stone, 1000, moisture: :total(0, 2)), weighed(:water, 5)]
  expect add_up(items, Extra {}, Limits {}).water == 0
}
