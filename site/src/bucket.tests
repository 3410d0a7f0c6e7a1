import ./helpers { kilograms, sound_load }
import ./limits

test "the layers rise from the plant's water to the site's, less what the stone soaks up" {
  extra = account.Extra { in_drum: kilograms(5), on_site: kilograms(20) }
  stacked = layers(account.add_up(sound_load(), extra, limits.Limits {}))
  expect stacked.map(layer => (kind_of(layer.share), layer.to)) == [
    (:water, kilograms(270)),
    (:drum_water, kilograms(275)),
    (:sand, kilograms(365)),
    (:admixture, kilograms(375)),
    (:added_water, kilograms(395)),
  ]
}

test "crowded labels are spread out, and the rest stay where they were" {
  expect spread([10.0, 95.0, 96.0, 97.0], 20.0, 100.0) == [10.0, 60.0, 80.0, 100.0]
}
