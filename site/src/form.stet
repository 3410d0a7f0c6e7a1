// Reads the limits and the extra water from what the inspector has typed.
import ./account { Extra }
import ./allowance { MaxRatio }
import ./answers { Answers, Project, Setting }
import ./figures
import ./limits { Limits }
import ./units { Amount, Percent, Unit }

pub const drum_label = "Left in the drum"
pub const site_label = "Added on site"

// A field that can't be read has its usual value here, so the sums can still be shown. It's also
// among the `unreadable_fields`, which stops a pass.
pub fn limits_of(project: Project) -> Limits {
  usual = Limits {}
  Limits {
    max_ratio: read_ratio(project.typed(:max_ratio)),
    counts_supplements: project.counts_supplements,
    admixture_water: percent(project, :admixture_water) else usual.admixture_water,
    cement_tolerance: percent(project, :cement_tolerance) else usual.cement_tolerance,
    aggregate_tolerance: percent(project, :aggregate_tolerance) else usual.aggregate_tolerance,
    water_tolerance: percent(project, :water_tolerance) else usual.water_tolerance,
    admixture_tolerance: percent(project, :admixture_tolerance) else usual.admixture_tolerance,
  }
}

pub fn extra_of(load: answers.Load, unit: Unit) -> Extra {
  Extra {
    in_drum: unit.mass(read_water(load.in_drum) else 0),
    on_site: unit.mass(read_water(load.on_site) else 0),
  }
}

// The ratio isn't among these, since it has no usual value to fall back on.
pub fn unreadable_fields(given: Answers) -> List<Text> {
  claim if result.is_empty() {
    read_water(given.load.on_site) is not none and read_water(given.load.in_drum) is not none
  }

  var labels: List<Text> = Setting.all
    .filter(setting => setting != :max_ratio and not is_readable(given.project, setting))
    .map(setting => Text(setting.label))
  if read_water(given.load.in_drum) is none { labels.push(drum_label) }
  if read_water(given.load.on_site) is none { labels.push(site_label) }
  labels
}

pub fn is_readable(project: Project, setting: Setting) -> Bool {
  if setting == :max_ratio { return read_ratio(project.typed(setting)) is not none }
  percent(project, setting) is not none
}

fn read_ratio(typed: Str) -> MaxRatio? { MaxRatio.of(try figures.read_number(typed.trim())) }

fn percent(project: Project, setting: Setting) -> Percent? {
  Percent.of(try figures.read_percent(project.typed(setting)))
}

// A blank field means that there was no such water.
pub fn read_water(typed: Str) -> Amount? {
  if typed.is_blank() { 0 } else { Amount.of(try figures.read_number(typed.trim())) }
}

expect limits_of(Project {}) == Limits {}
expect read_ratio(" 0,45 ") == 0.45 and read_ratio("45") is none
expect read_water("") == 0 and read_water("-1") is none and read_water("five") is none
