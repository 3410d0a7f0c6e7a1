// Decides whether a load passes, and says what stands in the way if it can't be decided.
import ./account { Account, Extra, all_cement, all_water }
import ./allowance { Allowance, is_within_ratio }
import ./ingredient { Ingredient }
import ./limits { Limits }
import ./units { Unit }

// A reason why the sums can't be trusted yet. The first seven are found while reading the ticket
// and the form, and the rest here.
pub type Doubt =
  | may_be_logged
  | unrecognized_rows(count: Size)
  | assumed_columns
  | unknown_basis
  | unreadable_field(label: Text)
  | higher_total(line: Size)
  | unlikely_dryness(line: Size)
  | no_moisture(label: Text)
  | no_cement
  | too_little_aggregate
  | too_little_water
  | no_limit

pub type Verdict = passes | fails_limits | undecided

// While there's any doubt there's no allowance, since someone might pour it in.
pub data Judgment {
  verdict: Verdict,
  account: Account,
  doubts: List<Doubt>,
  off_target: List<Ingredient>,
  allowance: Allowance?,
}

// No truck mixes concrete drier than this, so a lower ratio means a lost row or a wrong unit.
const lowest_real_ratio_percent = 20

pub spec fn all_aggregate(items: [Ingredient]) -> Int {
  items.sum(item => if item.kind is :sand | :stone { item.mass() } else { 0 })
}

pub fn judge(
  items: [Ingredient],
  extra: Extra,
  limits: Limits,
  unit: Unit,
  earlier_doubts: [Doubt] = [],
) -> Judgment {
  spec water = all_water(items, extra, limits)
  spec cement = all_cement(items, limits)
  claim result.account.water == water and result.account.cement == cement
  claim account.is_itemized(result.account, items, extra, limits)

  // A load is decided exactly when nothing is missing and its figures are plausible.
  claim (result.verdict != :undecided)
    == (earlier_doubts.is_empty()
      and not items.any(item => item.lacks_moisture())
      and limits.max_ratio is not none
      and 0 < cement <= all_aggregate(items)
      and water * 5 >= cement)
  claim (result.allowance is none) == (result.verdict == :undecided)

  // It then passes exactly when it's within every limit.
  claim if result.verdict != :undecided and limits.max_ratio is some(limit) {
    (result.verdict == :passes)
      == (is_within_ratio(water, cement, limit)
        and not items.any(item => limits.is_off_target(item)))
  }

  // Pouring in the whole allowance never takes the load past its limit, and one more unit would.
  claim if result.allowance is some(:remaining(count)) and limits.max_ratio is some(limit) {
    count >= 0
      and is_within_ratio(water + count * unit.one(), cement, limit)
      and not is_within_ratio(water + (count + 1) * unit.one(), cement, limit)
  }

  // An excess is the fewest whole units that would have to come out.
  claim if result.allowance is some(:over_by(count)) and limits.max_ratio is some(limit) {
    count >= 1
      and is_within_ratio(water - count * unit.one(), cement, limit)
      and not is_within_ratio(water - (count - 1) * unit.one(), cement, limit)
  }

  // She's told of each ingredient that's off target, and is never left undecided with no reason.
  claim result.off_target == items.filter(item => limits.is_off_target(item))
  claim result.doubts.is_empty() == (result.verdict != :undecided)

  sums = account.add_up(items, extra, limits)
  off_target = items.filter(item => limits.is_off_target(item))
  var doubts = earlier_doubts + doubts_about(items, sums)
  if limits.max_ratio is none { doubts.push(:no_limit) }

  if doubts.is_empty() and limits.max_ratio is some(limit) {
    left = allowance.allowance(sums.water, sums.cement, limit, unit)
    is_sound = left is :remaining(_) and off_target.is_empty()
    verdict: Verdict = if is_sound { :passes } else { :fails_limits }
    return Judgment { verdict, account: sums, doubts, off_target, allowance: left }
  }

  Judgment { verdict: :undecided, account: sums, doubts, off_target, allowance: none }
}

fn doubts_about(items: [Ingredient], sums: Account) -> List<Doubt> {
  var doubts: List<Doubt> =
    items.filter(item => item.lacks_moisture()).map(item => Doubt.no_moisture(item.label))

  if sums.cement <= 0 {
    doubts.push(:no_cement)
  } else if aggregate_mass(items) < sums.cement {
    doubts.push(:too_little_aggregate)
  } else if i128(sums.water) * 100 < i128(sums.cement) * lowest_real_ratio_percent {
    doubts.push(:too_little_water)
  }

  doubts
}

fn aggregate_mass(items: [Ingredient]) -> Int {
  items.sum(item => if item.kind.is_aggregate() { item.mass() } else { 0 })
}
