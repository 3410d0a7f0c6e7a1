// What the project's specification asks of a load.
import ./allowance { MaxRatio }
import ./ingredient { Group, Ingredient }
import ./units { Percent }

// There's no usual ratio, so a load can't pass until one is given.
pub data Limits {
  max_ratio: MaxRatio? = none,
  counts_supplements: Bool = true,
  admixture_water: Percent = 100,
  cement_tolerance: Percent = 1,
  aggregate_tolerance: Percent = 2,
  water_tolerance: Percent = 3,
  admixture_tolerance: Percent = 3,
}

pub fn Limits.tolerance(self, group: Group) -> Percent {
  match group {
    :cement => @cement_tolerance
    :aggregate => @aggregate_tolerance
    :water => @water_tolerance
    :admixture => @admixture_tolerance
  }
}

pub fn Limits.is_off_target(self, item: Ingredient) -> Bool {
  group = item.kind.group else return false
  target = item.target else return false
  not ingredient.is_within(target, item.actual, @tolerance(group))
}
