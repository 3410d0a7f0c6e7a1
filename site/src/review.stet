// Goes from the inspector's answers to everything that the page shows.
import ./account { Extra, all_cement, all_water }
import ./allowance { is_within_ratio }
import ./answers { Answers, Concern, Load }
import ./concerns
import ./form
import ./ingredient { Ingredient }
import ./limits { Limits }
import ./line_rules { is_accounted_for, is_asked_rightly, is_system_of, key_of }
import ./lines { Context, Line }
import ./moisture { Basis }
import ./ticket { Ticket }
import ./units { System }
import ./verdict { Doubt, Judgment }

// `rows_water` is the mixing water without what she typed.
pub data Review {
  lines: List<Line>,
  items: List<Ingredient>,
  context: Context,
  limits: Limits,
  extra: Extra,
  rows_water: Int,
  judgment: Judgment,
}

pub fn Review.concern_about(self, line: Line) -> Concern? {
  concerns.about(line, @rows_water, @context.system)
}

pub fn Review.basis_of(self, line: Line) -> Basis? { line.entry.basis else @context.basis }

pub fn of(reading: Ticket, given: Answers) -> Review {
  spec water = all_water(result.items, result.extra, result.limits)
  spec cement = all_cement(result.items, result.limits)
  spec unit = result.context.system.water_unit()

  // Each entry has one line, and the sums are of the counted lines, once each.
  claim result.lines.size == reading.entries.size
  claim every at, line in result.lines {
    line.entry == reading.entries[at] and is_accounted_for(line, at, given, result.context)
  }

  claim every at, line in result.lines {
    is_asked_rightly(line, reading.entries[..at], given) and line.key == key_of(reading.entries, at)
  }

  claim result.context.basis == given.project.bases.get(reading.heading else "")
  claim is_system_of(result.context.system, reading.entries, given)
  claim every line in result.lines { line_rules.is_safely_assumed(line, reading.entries, given) }
  claim result.items == result.lines.filter_map(line => line.ingredient())
  claim result.judgment.account.water == water and result.judgment.account.cement == cement
  claim account.is_itemized(result.judgment.account, result.items, result.extra, result.limits)

  // The limits and the extra water are those that she typed, in the gallons or liters that are
  // shown.
  claim form.are_typed_limits(result.limits, given.project)
  claim form.is_typed_water(result.extra.in_drum, given.load.in_drum, unit)
  claim form.is_typed_water(result.extra.on_site, given.load.on_site, unit)

  // A load neither passes nor gets an allowance while a row, a moisture or a field is in doubt.
  claim if result.judgment.verdict == :passes or result.judgment.allowance is not none {
    result.lines.all(line => line.status is not :unrecognized(_))
      and result.items.all(
        item => item.kind is not :sand | :stone or item.actual == 0 or item.moisture is not none
      )
      and form.are_fields_readable(given)
  }

  // Nor does it while added water or ice is neither counted nor left out for this very truck.
  claim if result.judgment.verdict == :passes or result.judgment.allowance is not none {
    every line in result.lines {
      not line.entry.is_addition
        or line.status is :counted(_)
        or given.load.choices.get(line.key) == :leave_out
    }
  }

  // Nor while a higher total or unlikely dryness is unconfirmed.
  claim result.rows_water == all_water(result.items, Extra {}, result.limits)
  spec is_all_vouched_for = result.lines.all(line => {
    concerns.is_vouched_for(line, result.rows_water, result.context.system, given.load)
  })

  claim if result.judgment.verdict == :passes or result.judgment.allowance is not none {
    is_all_vouched_for
  }

  // Nor while it may be a logged truck, whose water it doesn't have.
  claim if result.judgment.verdict == :passes or result.judgment.allowance is not none {
    not given.load.identity.is_in_doubt()
  }

  // No sand leaves the mix as dry as it found it, or drier, without her word.
  claim if result.judgment.allowance is not none and given.load.confirmed.is_empty() {
    every line in result.lines {
      if line.status is :counted(item) and item.kind == :sand and item.actual > 0 {
        account.mixing_water(item, result.limits) > 0
      }
    }
  }

  // Nothing else holds a verdict back, so a page that refused every load wouldn't meet these
  // claims.
  claim (result.judgment.verdict != :undecided)
    == (has_no_open_question(reading, result.lines, given, result.context)
      and is_all_vouched_for
      and not result.items.any(item => item.lacks_moisture())
      and result.limits.max_ratio is not none
      and 0 < cement <= verdict.all_aggregate(result.items)
      and water * 5 >= cement)
  claim (result.judgment.allowance is none) == (result.judgment.verdict == :undecided)

  // A load that gets a verdict passes exactly when it's within its ratio and nothing is off target.
  claim if result.judgment.verdict != :undecided {
    result.limits.max_ratio is some(limit)
      and (result.judgment.verdict == :passes)
        == (is_within_ratio(water, cement, limit)
          and not result.items.any(item => result.limits.is_off_target(item)))
  }

  claim result.judgment.off_target == result.items.filter(item => result.limits.is_off_target(item))

  // It's still within its ratio with the whole allowance poured in, and not with one more unit.
  claim if result.judgment.allowance is some(:remaining(count)) {
    result.limits.max_ratio is some(limit)
      and count >= 0
      and is_within_ratio(water + count * unit.one(), cement, limit)
      and not is_within_ratio(water + (count + 1) * unit.one(), cement, limit)
  }

  claim if result.judgment.allowance is some(:over_by(count)) {
    result.limits.max_ratio is some(limit)
      and count >= 1
      and is_within_ratio(water - count * unit.one(), cement, limit)
      and not is_within_ratio(water - (count - 1) * unit.one(), cement, limit)
  }

  context =
    lines.context_of(reading.entries, given, given.project.bases.get(reading.heading else ""))
  settled = lines.settle(reading.entries, given, context)
  items = settled.filter_map(line => line.ingredient())
  project_limits = form.limits_of(given.project)
  water_unit = context.system.water_unit()
  extra = form.extra_of(given.load, water_unit)
  rows_water = account.add_up(items, Extra {}, project_limits).water
  doubts = doubts_about(reading, settled, given, context)
    + unconfirmed(settled, rows_water, context.system, given.load)
  judgment = verdict.judge(items, extra, project_limits, water_unit, earlier_doubts: doubts)
  Review { lines: settled, items, context, limits: project_limits, extra, rows_water, judgment }
}

fn unconfirmed(settled: [Line], rows_water: Int, system: System, load: Load) -> List<Doubt> {
  claim result.is_empty()
    == settled.all(line => concerns.is_vouched_for(line, rows_water, system, load))

  settled.filter_map(line => match try concerns.open_about(line, rows_water, system, load) {
    :higher_total(_) => Doubt.higher_total(line.entry.line)
    :dry(_) => Doubt.unlikely_dryness(line.entry.line)
  })
}

// A confirmation ends when its figures change, even if they later change back. A box with no rows
// has changed none yet.
pub fn drop_lapsed(edit given: Answers) {
  if given.load.confirmed.is_empty() or not ticket.has_rows(given.load.ticket) { return }
  checked = of(ticket.read_unless_too_long(given.load.ticket), given)
  given.load.confirmed.retain((key, concern) => {
    checked.lines.any(line => line.key == key and checked.concern_about(line) == concern)
  })
}

spec fn has_no_open_question(
  reading: Ticket,
  settled: [Line],
  given: Answers,
  context: Context,
) -> Bool {
  has_guessed_columns = reading.entries.any(it => it.role == :ingredient and it.has_assumed_columns)
  has_unnamed_basis = settled.any(line => {
    line.entry.basis is none and line.status is :counted(item) and item.kind is :sand | :stone
  })

  not given.load.identity.is_in_doubt()
    and (given.load.has_confirmed_columns or not has_guessed_columns)
    and (context.basis is not none or not has_unnamed_basis)
    and settled.all(line => line.status is not :unrecognized(_))
    and form.are_fields_readable(given)
}

fn doubts_about(reading: Ticket, settled: [Line], given: Answers, context: Context) -> List<Doubt> {
  claim result.is_empty() == has_no_open_question(reading, settled, given, context)

  var doubts = List<Doubt>()
  if given.load.identity.is_in_doubt() { doubts.push(:may_be_logged) }
  if has_assumed_columns(reading) and not given.load.has_confirmed_columns {
    doubts.push(:assumed_columns)
  }

  if context.basis is none and needs_basis(settled) { doubts.push(:unknown_basis) }
  unrecognized = settled.count(line => line.is_unrecognized())
  if unrecognized > 0 { doubts.push(:unrecognized_rows(unrecognized)) }
  doubts + form.unreadable_fields(given).map(label => Doubt.unreadable_field(label))
}

pub fn has_assumed_columns(reading: Ticket) -> Bool {
  reading.entries.any(entry => entry.role == :ingredient and entry.has_assumed_columns)
}

pub fn needs_basis(settled: [Line]) -> Bool {
  settled.any(line => line.entry.basis is none and line.ingredient()?.kind.is_aggregate() == true)
}
