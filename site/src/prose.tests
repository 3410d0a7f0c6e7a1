// Follows a ticket that has small print, or commas in its heading, to its verdict.
import ./draw_helpers { pick, reviewed, reviewed_with }
import ./sample_tickets { plain_ticket }
import ./ticket

test "small print isn't taken for the line that names the columns" {
  certified = "This concrete was weighed, batched, and mixed as required."
  expect reviewed_with(certified, 0).judgment.allowance == :remaining(24)

  // This once made the target of 252 gal the actual amount.
  water = reviewed_with("Batched as required", 6).items.first_where(item => item.kind == :water)
  expect water?.actual == 250
}

test "commas before the units don't make a ticket comma-separated" {
  text = plain_ticket.replace("Target      Actual      ", "Target, lb  Actual, lb  ")
  expect reviewed(text).judgment.allowance == :remaining(24)
}

// Each has a word for the actual weight and one for the target.
const sentences = [
  "This load was ACTUAL, measured, and mixed to the TARGET.",
  "All ACTUAL weights are within TARGET tolerance",
  "The TARGET and ACTUAL weights shall agree.  Check them.  Sign here.",
  "TARGET weights have been checked against ACTUAL weights",
  "ACTUAL as TARGET",
  "Materials ACTUAL to mix TARGET",
  "ACTUAL, measured, and mixed per TARGET",
  "(ACTUAL vs TARGET)",
]

test "a sentence about the weights changes nothing, wherever it stands" (
  sentence: u16,
  actual: u16,
  target: u16,
  place: u16,
) {
  text = pick(sentences, sentence)
    .replace("ACTUAL", pick(["actual", "Batched", "WEIGHED"], actual))
    .replace("TARGET", pick(["target", "required", "Design", "recipe"], target))
  expect (text, reviewed_with(text, place).judgment.account.water)
    == (text, reviewed_with("", 0).judgment.account.water)
  expect (text, reviewed_with(text, place).judgment.allowance) == (text, :remaining(24))
}

test "a heading is read alike however its units are set off" {
  (weight, percent) =
    each((", lb", ", %"), (",lb", ",%"), (" (lb)", " (%)"), (", lbs.", ", percent"))
  names = [
    "Material",
    "Target{weight}",
    "{each("Actual", "As batched")}{weight}",
    "Free moist{percent}",
  ]
  text = if each(false, true) {
    "{names.map(name => "\"{name}\"").join(",")}\nSAND,\"13,700\",\"13,780\",4.5"
  } else {
    gap = each("   ", " ", "\t")
    "{names.join(gap)}\nSAND{gap}13,700{gap}13,780{gap}4.5"
  }

  found = ticket.read(text).entries[1].row
  expect (text, found?.target, found?.actual, found?.unit) == (text, 13_700, 13_780, :pound)
}
