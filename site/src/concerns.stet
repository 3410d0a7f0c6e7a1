// Finds the figures that can be read and used, but are unlikely enough to need her word.
import ./answers { Concern, Load }
import ./ingredient { Ingredient }
import ./lines { Line }
import ./plant_total { Total }
import ./units { Number, System }

// `rows_water` is the mixing water of the counted rows, without the water that she typed.
pub spec fn has_higher_total(line: Line, rows_water: Int, system: System) -> Bool {
  line.status == :set_aside and line.entry.totals.any(total => {
    total.number.units * total.unit_in(system).milligrams * 100 > rows_water * 103
  })
}

// Sand nearly always has water on its surface, and stone is seldom far from saturated.
pub spec fn is_unlikely_dry(item: Ingredient) -> Bool {
  item.actual > 0 and match (item.kind, item.moisture) {
    (:sand, some(:total(content, absorption))) => content <= absorption
    (:sand, some(:free(content, _))) => content <= 0
    (:stone, some(:total(content, absorption))) => content.units < absorption.units - 2000
    (:stone, some(:free(content, _))) => content < -2
    else => false
  }
}

// She has confirmed whatever is unlikely about this line, at just the figures that it has now.
pub spec fn is_vouched_for(line: Line, rows_water: Int, system: System, load: Load) -> Bool {
  if line.status is :counted(item) and is_unlikely_dry(item) {
    return item.moisture is some(used) and load.confirmed.get(line.key) == :dry(used)
  }

  not has_higher_total(line, rows_water, system)
    or load.confirmed.get(line.key) == :higher_total(rows_water)
}

pub fn about(line: Line, rows_water: Int, system: System) -> Concern? {
  if line.status is :counted(item) { return dryness(item) }
  if higher_total(line, rows_water, system) is none { none } else { :higher_total(rows_water) }
}

// Returns the concern unless she has confirmed it.
pub fn open_about(line: Line, rows_water: Int, system: System, load: Load) -> Concern? {
  claim (result is none) == is_vouched_for(line, rows_water, system, load)

  concern = try about(line, rows_water, system)
  if load.confirmed.get(line.key) == concern { none } else { concern }
}

const stone_shortfall: Number = 2

fn dryness(item: Ingredient) -> Concern? {
  used = try item.moisture
  is_too_dry = match item.kind {
    :sand => used.surplus() <= 0
    :stone => used.surplus() < -stone_shortfall.units
    else => false
  }

  if is_too_dry and item.actual > 0 { :dry(used) } else { none }
}

const leeway_percent = 3

pub fn higher_total(line: Line, rows_water: Int, system: System) -> Total? {
  if line.status != :set_aside { return none }
  line.entry.totals.first_where(total => {
    mass = i128(total.number.units) * total.unit_in(system).milligrams
    (mass - rows_water) * 100 > i128(rows_water) * leeway_percent
  })
}
