// All that the inspector has told the page. What she types is kept as text, so that a half-typed
// number stops a pass and doesn't quietly leave an older value in force.
import json { Json }
import ./erasing { Erasing }
import ./identity { Identity }
import ./ingredient { Kind }
import ./likeness
import ./moisture { Basis, Moisture }
import ./saved_load { SavedLoad }
import ./units { Unit }

pub type Choice = count_as(Kind) | leave_out

// Something unlikely about a line, with the figures that its text alone doesn't settle.
pub type Concern = higher_total(rows_water: Int) | dry(Moisture)

pub table Decision | label: Str {
  accepted         | "Accepted"
  rejected         | "Rejected"
}

pub table Setting     | label: Str                   | usual: Str | advice: Str {
  max_ratio           | "Highest water-cement ratio" | ""         | "Enter a ratio from 0.20 to 1, such as 0.45."
  cement_tolerance    | "Cement tolerance"           | "1"        | "Enter 0 to 100."
  aggregate_tolerance | "Aggregate tolerance"        | "2"        | "Enter 0 to 100."
  water_tolerance     | "Water tolerance"            | "3"        | "Enter 0 to 100."
  admixture_tolerance | "Admixture tolerance"        | "3"        | "Enter 0 to 100."
  admixture_water     | "Water in liquid admixtures" | "100"      | "Enter 0 to 100."
}

// What holds from one truck to the next. `labels`, `units` and `absorptions` are keyed by a row's
// label, and `bases` by the ticket's heading. `boilerplate` has lines that she's left out, such as
// the plant's address.
pub data Project {
  settings: Map<Setting, Text> = Map(),
  counts_supplements: Bool = true,
  labels: Map<Text, Kind> = Map(),
  boilerplate: List<Text> = [],
  units: Map<Text, Unit> = Map(),
  absorptions: Map<Text, Text> = Map(),
  bases: Map<Text, Basis> = Map(),
}

// The truck that a moisture was taken from, and the kind of moisture that it was there. That's only
// none until older_saves has filled it in.
pub data Source { name: Text, basis: Basis? }

// What's in a row's moisture field. `source` is none for a figure that she typed.
pub data Filled { figure: Text, source: Source? = none }

// What's true of one truck alone. The maps are keyed by a row's whole text, so an answer can't
// pass to a row with other figures.
pub data Load {
  ticket: Text = "",
  in_drum: Text = "",
  on_site: Text = "",
  has_confirmed_columns: Bool = false,
  choices: Map<Text, Choice> = Map(),
  moistures: Map<Text, Filled> = Map(),
  confirmed: Map<Text, Concern> = Map(),
  erasing: Erasing = Erasing(),
  identity: Identity = Identity(),
  decision: Decision? = none,
  note: Text = "",
}

pub Load is StandIn {
  fn stand_in(self) -> SavedLoad { saved_load.of(self) }

  fn from_stand_in(take saved: SavedLoad) -> Load? { saved.opened() }
}

// The load's own ticket, as it last stood, if this has the same text or the same plain number.
pub fn Load.copy_of(self, text: Str) -> Text? {
  if @ticket.is_blank() or @erasing.has_wiped(@ticket) { return @erasing.copy_of(text) }
  is_own = likeness.has_same_text(@ticket, text) or likeness.has_same_number(@ticket, text)
  if is_own { @ticket } else { none }
}

// What's in a row's field while its moisture is of this kind. A figure that was taken as the other
// kind waits, in case the row's changes back.
pub fn Load.moisture_at(self, key: Str, basis: Basis?) -> Text? {
  filled = try @moistures.get(key)
  if filled.source is some(taken) and (try taken.basis) != basis { return none }
  filled.figure
}

pub fn Load.set_moisture(edit self, key: Str, filled: Filled) {
  claim @moistures.get(key) == filled
  claim every other: Text {
    other == key or @moistures.get(other) == old @moistures.get(other)
  }

  // It confirms no dryness, and touches nothing else.
  claim identical(self, Load { ..old self, moistures: @moistures })

  @moistures[key] = filled
}

// The open truck is judged by `project`. Trucks yet to come get that too, unless there's a
// `next_project`. `place` is its place in the order of arrival, once it has had an ingredient's
// row. `typed_in_example` waits until she leaves the examples. It's saved, since a reload leaves
// them too.
pub data Answers {
  project: Project = Project {},
  load: Load = Load {},
  place: Int? = none,
  next_project: Project? = none,
  typed_in_example: Map<Setting, Text> = Map(),
}

pub Answers is Json { place as "number" }

pub fn Answers.project_to_come(self) -> Project { @next_project else @project }

pub fn Project.typed(self, setting: Setting) -> Text { @settings.get(setting) else setting.usual }
