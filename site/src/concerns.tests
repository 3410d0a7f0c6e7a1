// Follows unlikely dryness to the verdict.
import ./draw_helpers { project }
import ./page_helpers { plain_ticket }
import ./review { Review }
import ./ticket

fn reviewed(text: Str, given: answers.Answers = project()) -> Review {
  review.of(ticket.read(text), given)
}

test "bone-dry sand, or stone that would soak up a great deal, gets no allowance unasked" {
  text = each(
    plain_ticket.replace("6.0%", "0.0%"),
    plain_ticket.replace("0.5%             1.5%", "0.5%             15%"),
  )
  expect reviewed(text).judgment.allowance is none
}
