// What the log says of each truck, and of them all.
import ./allowance { Allowance, MaxRatio }
import ./answers { Answers, Decision }
import ./borrowing { Measure }
import ./form
import ./moisture { FreeContent }
import ./review { Review }
import ./show
import ./ticket_number
import ./truck { Truck }
import ./units { System }
import ./verdict { Verdict }
import ./wording

// `place` is in the order of arrival. `ratio` is in thousandths. `added` is the mass of the water
// that was added on site, and is none if its field can't be read. `remarks` tell what the verdict
// rests on, and `reasons` explain it. `moistures` are what it can offer later trucks.
pub data LogEntry {
  place: Int,
  name: Text,
  verdict: Verdict,
  ratio: i128?,
  limit: MaxRatio?,
  added: Int?,
  allowance: Allowance?,
  system: System,
  remarks: List<Text>,
  reasons: List<Text>,
  decision: Decision?,
  note: Text,
  moistures: Map<Measure, FreeContent>,
}

pub const flag = "Accepted, but not within limits"

pub fn LogEntry.is_flagged(self) -> Bool { @decision == :accepted and @verdict != :passes }

pub fn LogEntry.decision_text(self) -> Text {
  if @is_flagged() { flag } else { @decision?.label else "" }
}

// `checked` is the review of `given`.
pub fn of(place: Int, given: Answers, checked: Review) -> LogEntry {
  claim result.place == place and result.verdict == checked.judgment.verdict
  claim result.allowance == checked.judgment.allowance and result.limit == checked.limits.max_ratio
  claim (result.ratio is none) == (result.verdict == :undecided)
  claim result.is_flagged()
    == (given.load.decision == :accepted and checked.judgment.verdict != :passes)
  claim result.moistures == borrowing.lendable(checked, given)

  (load, judgment) = (given.load, checked.judgment)
  printed = checked.items.filter(item => item.kind == :added_water).sum(item => item.mass())
  LogEntry {
    place,
    name: ticket_number.as_printed(load.ticket) else "Load {place}",
    verdict: judgment.verdict,
    ratio: if judgment.verdict == :undecided {
      none
    } else {
      allowance.ratio(judgment.account.water, judgment.account.cement)
    },
    limit: checked.limits.max_ratio,
    added: if form.read_water(load.on_site) is none {
      none
    } else {
      printed + checked.extra.on_site
    },
    allowance: judgment.allowance,
    system: checked.context.system,
    remarks: remarks_on(given, checked),
    reasons: wording.findings(checked),
    decision: load.decision,
    note: load.note,
    moistures: borrowing.lendable(checked, given),
  }
}

pub fn of_truck(place: Int, logged: Truck) -> LogEntry {
  // No truck is listed as within limits at a ratio over its limit, or offered water while in doubt.
  claim if result.verdict == :passes {
    result.ratio is some(ratio) and result.limit is some(limit) and ratio <= limit.units
  }

  claim if result.verdict == :undecided { result.ratio is none and result.allowance is none }

  of(place, logged.answers(), logged.reviewed())
}

// An entry, with the truck that it was worked out from.
pub data Worked { from: Truck, entry: LogEntry }

// Only works out the entries of trucks that have changed.
pub fn work_out(trucks: Map<Int, Truck>, earlier: Map<Int, Worked>) -> Map<Int, Worked> {
  var found = Map<Int, Worked>()
  for place, logged in trucks {
    found[place] = if earlier.get(place) is some(known) and known.from == logged {
      known
    } else {
      Worked { from: logged, entry: of_truck(place, logged) }
    }
  }

  found
}

fn remarks_on(given: Answers, checked: Review) -> List<Text> {
  confirmed = checked.lines.filter_map(line => {
    concern = try checked.concern_about(line)
    if given.load.confirmed.get(line.key) == concern { concern } else { none }
  })

  var remarks = List<Text>()
  off_target = checked.judgment.off_target.size
  if off_target > 0 { remarks.push("{off_target} off target.") }
  left_out = wording.rows_left_out(checked)
  if left_out > 0 {
    remarks.push("Left out {left_out.with_noun("row", "rows")} with figures.")
  }

  if confirmed.any(concern => concern is :dry(_)) { remarks.push("Dryness confirmed.") }
  if confirmed.any(concern => concern is :higher_total(_)) { remarks.push("Went by the rows.") }
  remarks + checked.lines.filter_map(line => {
    source = try borrowing.source_of(line, checked, given)
    "{try line.ingredient()?.label} moisture from {source}."
  })
}

pub const no_figure = "–"

pub fn ratio_text(ratio: i128?) -> Text {
  ratio.map(thousandths => show.fixed(thousandths, 3)) else no_figure
}

pub fn LogEntry.limit_text(self) -> Text { @limit.map(limit => "{limit}") else no_figure }

// Three places are as many as she can type.
pub fn LogEntry.added_text(self) -> Text {
  mass = @added else return no_figure
  unit = @system.water_unit()
  "{show.count_of(mass, unit, 3).without_trailing_zeros()} {unit.symbol}"
}

pub fn LogEntry.allowance_text(self) -> Text {
  match @allowance {
    some(:remaining(count)) => "{show.whole_units(count, @system)} left"
    some(:over_by(count)) => "over by {show.whole_units(count, @system)}"
    none => no_figure
  }
}

// The open truck's entry takes the place of the one that it had when she last left it.
pub fn in_order(stored: [LogEntry], open: LogEntry?) -> List<LogEntry> {
  claim every at in 1..result.size { result[at - 1].place <= result[at].place }
  claim if open is some(entry) {
    result.has(entry) and result.count(it => it.place == entry.place) == 1
  }

  claim every entry in stored { entry.place == open?.place or result.has(entry) }

  var entries = stored.filter(entry => entry.place != open?.place)
  if open is some(entry) { entries.push(entry) }
  entries.sort_by(entry => entry.place)
  entries
}

pub data Summary { within: Int, outside: Int, undecided: Int, flagged: Int, highest_ratio: i128? }

pub fn summary_of(entries: [LogEntry]) -> Summary {
  claim result.within + result.outside + result.undecided == entries.size
  claim every entry in entries {
    if entry.ratio is some(ratio) { result.highest_ratio is some(highest) and ratio <= highest }
  }

  claim if result.highest_ratio is some(highest) { entries.any(entry => entry.ratio == highest) }

  Summary {
    within: entries.count(entry => entry.verdict == :passes),
    outside: entries.count(entry => entry.verdict == :fails_limits),
    undecided: entries.count(entry => entry.verdict == :undecided),
    flagged: entries.count(entry => entry.is_flagged()),
    highest_ratio: entries.filter_map(entry => entry.ratio).max(),
  }
}
