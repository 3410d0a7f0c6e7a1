// Puts a review into sentences.
import ./account { Share }
import ./form
import ./ingredient { Ingredient }
import ./lines
import ./moisture { Moisture }
import ./review { Review }
import ./show
import ./verdict { Doubt, Verdict }

pub table headline(outcome: Verdict) -> Str {
  :passes       => "Within limits"
  :fails_limits => "Outside limits"
  :undecided    => "Can’t pass yet"
}

// What the inspector should know or do, with the most pressing first.
pub fn findings(checked: Review) -> List<Text> {
  judgment = checked.judgment
  var sentences = judgment.doubts.map(doubt => explain(doubt))
  if about_water(checked) is some(sentence) { sentences.push(sentence) }
  sentences + judgment.off_target.map(item => off_target(item, checked)) + left_out(checked)
}

pub fn rows_left_out(checked: Review) -> Int {
  checked.lines.count(line => {
    line.status == :set_aside
      and line.entry.role == :ingredient
      and not lines.is_like_boilerplate(line.entry)
  })
}

// A verdict that rests on leaving rows out says so.
fn left_out(checked: Review) -> List<Text> {
  count = rows_left_out(checked)
  if count == 0 {
    []
  } else {
    ["You left out {count.with_noun("row", "rows")} with figures."]
  }
}

// The main finding in two or three words.
pub fn in_brief(checked: Review) -> Text {
  (judgment, system) = (checked.judgment, checked.context.system)
  match judgment.allowance {
    none => "See why"
    some(:over_by(count)) => "{show.whole_units(count, system)} over"
    some(:remaining(count)) if judgment.verdict == :passes =>
      "{show.whole_units(count, system)} left"
    some(:remaining(_)) => "{judgment.off_target.size} off target"
  }
}

// A load that fails on something else isn't an invitation to add water.
fn about_water(checked: Review) -> Text? {
  system = checked.context.system
  match try checked.judgment.allowance {
    :over_by(count) =>
      "The load has {show.whole_units(count, system)} more water than the ratio allows."
    :remaining(_) if checked.judgment.verdict != :passes => none
    :remaining(0) => "Add no more water: less than {show.whole_units(1, system)} is left."
    :remaining(count) => "Up to {show.whole_units(count, system)} more water may be added."
  }
}

fn off_target(item: Ingredient, checked: Review) -> Text {
  (some(target), some(group)) =
    (item.target, item.kind.group) else panic("it has no target to miss")
  hundredths = ingredient.departure(target, item.actual)
    else return "{item.label} was batched, but its target is zero."
  side = if hundredths > 0 { "over" } else { "under" }
  tolerance = show.number(checked.limits.tolerance(group))
  "{item.label} is {show.fixed(hundredths.abs(), 2)}% {side} its target, beyond the {tolerance}% allowed."
}

fn explain(doubt: Doubt) -> Text {
  match doubt {
    :may_be_logged => "Say whether this is a truck that’s already in the log, or another."
    :unrecognized_rows(1) => "1 row is unrecognized."
    :unrecognized_rows(count) => "{count} rows are unrecognized."
    :assumed_columns => "The order of the columns needs confirming."
    :unknown_basis => "Say whether the ticket’s moisture is total or free."
    :unreadable_field(label) => "“{label}” needs a number that’s in range."
    :higher_total(line) => "The plant’s total on line {line} is more water than the rows come to."
    :unlikely_dryness(line) => "The aggregate on line {line} is unusually dry. Confirm its figures."
    :no_moisture(label) => "The moisture figures for {label} are incomplete."
    :no_cement => "No cement has been counted."
    :too_little_aggregate =>
      "There’s less sand and stone than cement. Look for a missing row or a wrong unit."
    :too_little_water =>
      "There’s too little water to be concrete. Look for a missing row or a wrong unit."
    :no_limit => "Enter the project’s highest water-cement ratio."
  }
}

pub fn source_of(share: Share) -> Text {
  match share.source {
    :ticket(item) => item.label
    :drum => form.drum_label
    :site => form.site_label
  }
}

// Without an absorption, there's water inside an aggregate that can't be put in figures.
pub fn absorbed(checked: Review) -> Text {
  known = checked.judgment.account.absorbed
  amount = show.water(known, checked.context.system)
  is_partial = checked.items.any(item => {
    item.lacks_moisture() or (item.kind.is_aggregate() and item.moisture is some(:free(_, none)))
  })

  if not is_partial { amount } else if known > 0 { "at least {amount}" } else { "amount not given" }
}

pub fn describe_bucket(checked: Review) -> Text {
  (sums, system) = (checked.judgment.account, checked.context.system)
  if sums.shares.is_empty() { return "An empty bucket" }
  shares = sums.shares.map(share => "{source_of(share)}, {show.water(share.water, system)}")
  drained = if sums.thirst > 0 {
    " Dry aggregate soaks up {show.water(sums.thirst, system)}."
  } else {
    ""
  }

  "A bucket with {show.water(sums.water, system)} of mixing water: {shares.join("; ")}.{drained}"
}

pub fn describe_moisture(wetness: Moisture) -> Text {
  match wetness {
    :total(content, absorption) =>
      "{show.number(content)}% total moisture, {show.number(absorption)}% absorption"
    :free(content, some(absorption)) =>
      "{show.number(content)}% free moisture, {show.number(absorption)}% absorption"
    :free(content, none) => "{show.number(content)}% free moisture"
  }
}
