// Reads the limits and the extra water from what the inspector has typed.
import ./account { Extra }
import ./allowance { MaxRatio }
import ./answers { Answers, Project, Setting }
import ./figures
import ./limits { Limits }
import ./units { Amount, Mass, Percent, Unit }

pub const drum_label = "Left in the drum"
pub const site_label = "Added on site"

// The number in a setting's field, which holds its usual value until she changes it.
spec fn typed_percent(project: Project, setting: Setting) -> Percent? {
  Percent.of(try figures.read_percent(project.settings.get(setting) else setting.usual))
}

spec fn is_typed_percent(used: Percent, project: Project, setting: Setting) -> Bool {
  typed_percent(project, setting) is none or typed_percent(project, setting) == used
}

// Each limit is the one in its own field, if that can be read.
pub spec fn are_typed_limits(used: Limits, project: Project) -> Bool {
  used.max_ratio == typed_ratio(project)
    and used.counts_supplements == project.counts_supplements
    and is_typed_percent(used.admixture_water, project, :admixture_water)
    and is_typed_percent(used.cement_tolerance, project, :cement_tolerance)
    and is_typed_percent(used.aggregate_tolerance, project, :aggregate_tolerance)
    and is_typed_percent(used.water_tolerance, project, :water_tolerance)
    and is_typed_percent(used.admixture_tolerance, project, :admixture_tolerance)
}

spec fn typed_ratio(project: Project) -> MaxRatio? {
  MaxRatio.of(try figures.read_number((project.settings.get(:max_ratio) else "").trim()))
}

spec fn typed_water(typed: Str) -> Amount? {
  if typed.is_blank() { 0 } else { Amount.of(try figures.read_number(typed.trim())) }
}

pub spec fn is_typed_water(used: Mass, typed: Str, unit: Unit) -> Bool {
  used == (typed_water(typed)?.units else 0) * unit.milligrams
}

pub spec fn are_fields_readable(given: Answers) -> Bool {
  typed_water(given.load.in_drum) is not none
    and typed_water(given.load.on_site) is not none
    and every setting: Setting {
      setting == :max_ratio or typed_percent(given.project, setting) is not none
    }
}

// A field that can't be read has its usual value here, so the sums can still be shown. It's also
// among the `unreadable_fields`, which stops a pass.
pub fn limits_of(project: Project) -> Limits {
  claim are_typed_limits(result, project)

  usual = Limits {}
  Limits {
    max_ratio: read_ratio(project.typed(:max_ratio)),
    counts_supplements: project.counts_supplements,
    admixture_water: percent(project, :admixture_water) else usual.admixture_water,
    cement_tolerance: percent(project, :cement_tolerance) else usual.cement_tolerance,
    aggregate_tolerance: percent(project, :aggregate_tolerance) else usual.aggregate_tolerance,
    water_tolerance: percent(project, :water_tolerance) else usual.water_tolerance,
    admixture_tolerance: percent(project, :admixture_tolerance) else usual.admixture_tolerance,
  }
}

pub fn extra_of(load: answers.Load, unit: Unit) -> Extra {
  claim is_typed_water(result.in_drum, load.in_drum, unit)
  claim is_typed_water(result.on_site, load.on_site, unit)

  Extra {
    in_drum: unit.mass(read_water(load.in_drum) else 0),
    on_site: unit.mass(read_water(load.on_site) else 0),
  }
}

// The ratio isn't among these, since it has no usual value to fall back on.
pub fn unreadable_fields(given: Answers) -> List<Text> {
  claim result.is_empty() == are_fields_readable(given)

  var labels: List<Text> = Setting.all
    .filter(setting => setting != :max_ratio and not is_readable(given.project, setting))
    .map(setting => Text(setting.label))
  if read_water(given.load.in_drum) is none { labels.push(drum_label) }
  if read_water(given.load.on_site) is none { labels.push(site_label) }
  labels
}

pub fn is_readable(project: Project, setting: Setting) -> Bool {
  if setting == :max_ratio { return read_ratio(project.typed(setting)) is not none }
  percent(project, setting) is not none
}

// Limits that are only written differently, as ".5" and "0.50" are, don't differ.
pub fn have_same_limits(one: Project, other: Project) -> Bool {
  limits_of(one) == limits_of(other)
    and Setting.all.all(setting => is_readable(one, setting) == is_readable(other, setting))
}

fn read_ratio(typed: Str) -> MaxRatio? { MaxRatio.of(try figures.read_number(typed.trim())) }

fn percent(project: Project, setting: Setting) -> Percent? {
  Percent.of(try figures.read_percent(project.typed(setting)))
}

// A blank field means that there was no such water.
pub fn read_water(typed: Str) -> Amount? {
  if typed.is_blank() { 0 } else { Amount.of(try figures.read_number(typed.trim())) }
}

// Two fields' water in one field, which can't be read if either can't.
pub fn added_up(typed: Str, more: Str) -> Text {
  if more.is_blank() { return typed }
  (some(first), some(second)) = (read_water(typed), read_water(more)) else return "{typed} + {more}"
  "{first + second}".without_trailing_zeros()
}

expect limits_of(Project {}) == Limits {}
expect read_ratio(" 0,45 ") == 0.45 and read_ratio("45") is none
expect read_water("") == 0 and read_water("-1") is none and read_water("five") is none
expect added_up("20", "2,5") == "22.5" and added_up("", "5") == "5" and added_up("", " ") == ""
expect read_water(added_up("20", "x")) is none and read_water(added_up("x", "5")) is none
