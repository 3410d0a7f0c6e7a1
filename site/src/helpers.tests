import ./ingredient { Ingredient, Kind }
import ./moisture { Moisture }
import ./units { Amount, Unit }

pub fn kilograms(amount: Amount) -> units.Mass { Unit.kilogram.mass(amount) }

// An ingredient that's exactly on its target.
pub fn weighed(kind: Kind, actual: Amount, moisture: Moisture? = none) -> Ingredient {
  Ingredient { id: 0, label: kind.label, kind, unit: :kilogram, actual, target: actual, moisture }
}

// It has 1,000 kg of cement, and 300 + 90 - 30 + 10 = 370 kg of mixing water.
pub fn sound_load() -> List<Ingredient> {
  [
    weighed(:cement, 800),
    weighed(:supplement, 200),
    weighed(:sand, 2120, moisture: :total(6, 1.5)),
    weighed(:stone, 3030, moisture: :total(1, 2)),
    weighed(:water, 300),
    weighed(:admixture, 10),
    weighed(:dry_additive, 7),
  ]
}
