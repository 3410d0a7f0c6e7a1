// Follows a ticket that has small print, or commas in its heading, to its verdict.
import ./draw_helpers { project, reviewed }
import ./page_helpers { plain_ticket }
import ./review
import ./ticket

test "small print isn't taken for the line that names the columns" {
  certified = "This concrete was weighed, batched, and mixed as required."
  expect reviewed(certified, 0).judgment.allowance == :remaining(24)

  // This once made the target of 252 gal the actual amount.
  water = reviewed("Batched as required", 6).items.first_where(item => item.kind == :water)
  expect water?.actual == 250
}

test "commas before the units don't make a ticket comma-separated" {
  text = plain_ticket.replace("Target      Actual      ", "Target, lb  Actual, lb  ")
  expect review.of(ticket.read(text), project()).judgment.allowance == :remaining(24)
}
