// What the project's specification asks of a load.
import ./allowance { MaxRatio }
import ./ingredient { Group, Ingredient, Kind }
import ./units { Percent }

// There's no usual ratio, so a load can't pass until one is given.
pub data Limits {
  max_ratio: MaxRatio? = none,
  counts_supplements: Bool = true,
  admixture_water: Percent = 100,
  cement_tolerance: Percent = 1,
  aggregate_tolerance: Percent = 2,
  water_tolerance: Percent = 3,
  admixture_tolerance: Percent = 3,
}

pub fn Limits.tolerance(self, group: Group) -> Percent {
  match group {
    :cement => @cement_tolerance
    :aggregate => @aggregate_tolerance
    :water => @water_tolerance
    :admixture => @admixture_tolerance
  }
}

// Each kind is held to its own tolerance, and water that nobody weighed out is held to none.
spec fn tolerance_for(kind: Kind, project: Limits) -> Percent? {
  match kind {
    :cement | :supplement => project.cement_tolerance
    :sand | :stone => project.aggregate_tolerance
    :water | :ice => project.water_tolerance
    :admixture | :dry_additive => project.admixture_tolerance
    :drum_water | :added_water => none
  }
}

pub fn Limits.is_off_target(self, item: Ingredient) -> Bool {
  claim result
    == (item.target is some(wanted)
      and tolerance_for(item.kind, self) is some(percent)
      and not ingredient.is_within(wanted, item.actual, percent))

  group = item.kind.group else return false
  target = item.target else return false
  not ingredient.is_within(target, item.actual, @tolerance(group))
}
