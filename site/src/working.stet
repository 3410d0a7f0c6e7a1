// Sets the sums out step by step, as they'd be done on paper.
import ./account
import ./allowance
import ./ingredient { Ingredient }
import ./review { Review }
import ./show
import ./wording

pub data Step { label: Text, figure: Text, is_result: Bool = false }

pub fn water_steps(checked: Review) -> List<Step> {
  (sums, system) = (checked.judgment.account, checked.context.system)
  var steps: List<Step> = sums.shares.map(share => {
    Step { label: wording.source_of(share), figure: show.water(share.water, system) }
  })

  if sums.thirst > 0 {
    steps.push(Step {
      label: "Soaked up by dry aggregate",
      figure: "−{show.water(sums.thirst, system)}",
    })
  }

  label = if checked.judgment.verdict == :undecided {
    "Mixing water so far"
  } else {
    "Mixing water"
  }

  steps + [Step { label, figure: show.water(sums.water, system), is_result: true }]
}

pub fn ratio_steps(checked: Review) -> List<Step> {
  (sums, system) = (checked.judgment.account, checked.context.system)
  ratio = show.ratio(sums) else return []
  cements = checked.items.filter(item => account.counts_as_cement(item, checked.limits))
  division = "{show.weight(sums.water, system)} of water ÷ {show.weight(sums.cement, system)}"
  cements.map(item => Step { label: item.label, figure: show.weight(item.mass(), system) })
    + [Step { label: "{division}, rounded up", figure: ratio, is_result: true }]
}

pub fn allowance_steps(checked: Review) -> List<Step> {
  (some(left), some(limit)) = (checked.judgment.allowance, checked.limits.max_ratio) else return []
  (sums, system) = (checked.judgment.account, checked.context.system)
  most = allowance.most_water(sums.cement, limit)
  (label, count) = match left {
    :remaining(count) => ("Allowance left, rounded down", count)
    :over_by(count) => ("Over by, rounded up", count)
  }

  [
    Step {
      label: "{limit} × {show.weight(sums.cement, system)} allows",
      figure: show.water(most, system),
    },
    Step { label: "Less the mixing water", figure: "−{show.water(sums.water, system)}" },
    Step { label, figure: show.whole_units(count, system), is_result: true },
  ]
}

// The verdict, the sums and the ticket as plain text, for a daily report.
pub fn report(checked: Review, ticket_text: Str) -> Text {
  verdict_lines = [Text(wording.headline(checked.judgment.verdict))] + wording.findings(checked)
  left_out = checked.lines
    .filter(line => line.entry.role == :ingredient and line.ingredient() is none)
    .map(line => "Not counted, line {line.entry.line}: {line.entry.text}")
  parts: List<Text> = [
    verdict_lines.join("\n"),
    written(water_steps(checked)),
    written(ratio_steps(checked)),
    written(allowance_steps(checked)),
    checked.items.filter_map(item => moisture_used(item)).join("\n"),
    left_out.join("\n"),
    "The ticket:\n{ticket_text.trim()}",
  ]
  parts.filter(part => not part.is_empty()).join("\n\n")
}

fn written(steps: [Step]) -> Text { steps.map(step => "{step.label}: {step.figure}").join("\n") }

fn moisture_used(item: Ingredient) -> Text? {
  if not item.kind.is_aggregate() { return none }
  "{item.label}: {wording.describe_moisture(try item.moisture)}"
}
