// Cement sets the allowance, so nothing may be added to it by mistake.
import ./draw_helpers { pick, reviewed_with }
import ./labels

// Each of these once raised the allowance from 24 gal to about 290.
test "cement that's listed again under another label isn't counted unasked" {
  again = each("Cement Type I  5,000 lb  4,980 lb", "Portland: target 5000 lb, actual 4990 lb")
  expect reviewed_with(again, 8).judgment.allowance is none
}

test "nor is slag that's sold as stone" {
  stone = each(
    "COARSE SLAG  5,000 lb  5,000 lb",
    "#57 SLAG  5,000 lb  5,000 lb",
    "SLAG  5,000 lb  5,000 lb  0.0%  2.5%",
  )
  expect reviewed_with(stone, 8).judgment.allowance is none
}

test "a label with a stone's size or description is never counted as cement unasked" {
  name = each("Slag", "Pozzolan")
  size = each(
    "Coarse",
    "Fine",
    "Crushed",
    "Washed",
    "Pea",
    "Manufactured",
    "20 mm",
    "3/4 in",
    "3/4\"",
    "#57",
    "No. 8",
    "67",
  )
  label = each("{size} {name}", "{name} {size}")
  checked = reviewed_with("{label}   5,000 lb   5,000 lb", 8)
  expect (label, checked.judgment.account.cement)
    == (label, reviewed_with("", 0).judgment.account.cement)
}

test "slag of a cement's grade still is" {
  label = each("Slag 120", "GRADE 100 SLAG", "Slag 80", "Slag cement", "GGBS 50", "GGBFS slag")
  expect reviewed_with("{label}   500 lb   500 lb", 8).judgment.allowance == :remaining(51)
}

expect labels.meaning("SLAG GRADE 100") == labels.Meaning { kind: :supplement, is_familiar: true }

// None of these says that slag is a cement.
const idle_words = ["", "1", "No. 2", "Natural", "Concrete", "Plant", "(lb)", "Type C", "Grade"]

test "slag is never counted unasked, nor passed over, unless its label says that it's a cement" (
  before: u16,
  after: u16,
  place: u16,
) {
  label = "{pick(idle_words, before)} {each("Slag", "SLAG")} {pick(idle_words, after)}".trim()
  checked = reviewed_with("{label}   5,000 lb   5,000 lb", place)
  expect (label, checked.judgment.account.cement)
    == (label, reviewed_with("", 0).judgment.account.cement)
  expect (label, checked.judgment.allowance) == (label, none)
}

expect reviewed_with("W/C 0.42   Slag 500 lb", 8).judgment.allowance is none
