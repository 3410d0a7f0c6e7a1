// One thing that went into the truck, and how far it was from its target.
import ./moisture { Moisture, Split }
import ./units { Amount, Mass, Percent, Unit }

// Each group has its own tolerance.
pub type Group = cement | aggregate | water | admixture

// Water that nobody weighed out has no group, since it has no target to miss.
pub table Kind | label: Str               | short_label: Str | group: Group? {
  cement       | "Cement"                 | "Cement"         | :cement
  supplement   | "Fly ash or slag"        | "Ash, slag"      | :cement
  sand         | "Sand"                   | "Sand"           | :aggregate
  stone        | "Stone"                  | "Stone"          | :aggregate
  water        | "Plant water"            | "Water"          | :water
  ice          | "Ice"                    | "Ice"            | :water
  admixture    | "Liquid admixture"       | "Admixture"      | :admixture
  dry_additive | "Fiber or dry additive"  | "Additive"       | :admixture
  drum_water   | "Water left in the drum" | "In drum"        | none
  added_water  | "Water added later"      | "Added"          | none
}

pub fn Kind.is_aggregate(self) -> Bool { self is :sand | :stone }

pub fn Kind.is_always_weighed(self) -> Bool { self is :cement | :supplement | :sand | :stone }

// `id` is the position of the ticket's entry that it came from.
pub data Ingredient {
  id: Size,
  label: Text,
  kind: Kind,
  unit: Unit,
  actual: Amount,
  target: Amount? = none,
  moisture: Moisture? = none,
}

pub fn Ingredient.mass(self) -> Mass {
  claim result == @actual.units * @unit.milligrams

  @unit.mass(@actual)
}

// This is none unless it's an aggregate whose moisture is known.
pub fn Ingredient.split(self) -> Split? {
  claim if @kind is :sand | :stone and @moisture is some(known) {
    result == moisture.split(@actual.units * @unit.milligrams, known)
  } else {
    result is none
  }

  if not @kind.is_aggregate() { return none }
  moisture.split(@mass(), try @moisture)
}

// An aggregate that wasn't batched at all carries no water, however wet it is.
pub fn Ingredient.lacks_moisture(self) -> Bool {
  claim result == (@kind is :sand | :stone and @actual != 0 and @moisture is none)

  @kind.is_aggregate() and @moisture is none and @actual > 0
}

pub fn is_within(target: Amount, actual: Amount, tolerance: Percent) -> Bool {
  claim result
    == (target.units * (100_000 - tolerance.units)
      <= actual.units * 100_000
      <= target.units * (100_000 + tolerance.units))

  (actual.units - target.units).abs() * units.whole <= target.units * tolerance.units
}

// The departure in hundredths of a percent, or none if the target is zero. It's rounded away from
// zero, so a row that's outside its tolerance never shows as just at it.
pub fn departure(target: Amount, actual: Amount) -> Int? {
  claim (result is none) == (target == 0)
  claim if result is some(hundredths) {
    (hundredths > 0) == (actual > target) and (hundredths < 0) == (actual < target)
  }

  claim if result is some(hundredths) {
    (hundredths.abs() - 1) * target.units
      < (actual.units - target.units).abs() * 10_000
      <= hundredths.abs() * target.units
  }

  if target == 0 { return none }
  size = ((actual.units - target.units).abs() * 10_000).ceil_div(target.units)
  if actual < target { -size } else { size }
}

expect departure(5000, 4950) == -100 and is_within(5000, 4950, 1)
expect departure(5000, 5050.1) == 101 and not is_within(5000, 5050.1, 1)
expect is_within(0, 0, 3) and not is_within(0, 1, 3)
