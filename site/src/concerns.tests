// Follows unlikely dryness to the verdict.
import ./draw_helpers { project, reviewed }
import ./sample_tickets { plain_ticket }

test "bone-dry sand, or stone that would soak up a great deal, gets no allowance unasked" {
  text = each(
    plain_ticket.replace("6.0%", "0.0%"),
    plain_ticket.replace("0.5%             1.5%", "0.5%             15%"),
  )
  expect reviewed(text).judgment.allowance is none
}

test "dryness is asked about from just past its limit, on either basis, and only if it's batched" {
  (basis, row, is_asked) = each(
    ("Total", "SAND  900 lb  900 lb  1.5  1.5", true),
    ("Total", "SAND  900 lb  900 lb  1.6  1.5", false),
    ("Total", "SAND  0 lb  0 lb  0.0  1.5", false),
    ("Free", "SAND  900 lb  900 lb  0.0  --", true),
    ("Free", "SAND  900 lb  900 lb  0.1  1.5", false),
    ("Total", "STONE  900 lb  900 lb  0.5  2.5", false),
    ("Total", "STONE  900 lb  900 lb  0.5  2.501", true),
    ("Free", "STONE  900 lb  900 lb  -2.0  --", false),
    ("Free", "STONE  900 lb  900 lb  -2.1  3.0", true),
    ("Free", "STONE  900 lb  900 lb  -6.0  1.5", false),
  )
  doubts = reviewed("Material  Target  Actual  {basis} moisture  Abs\n{row}").judgment.doubts
  expect (row, doubts.has(:unlikely_dryness(2))) == (row, is_asked)
}

test "confirming lets a load be judged, and changes no sum" (sand: u8, stone: u8, total: u8) {
  text = plain_ticket
      .replace("6.0%", "{sand % 3}.0%")
      .replace("0.5%             1.5%", "0.5%             {stone % 4}.0%")
    + "\nTotal water: {200 + Int(total)} gal"
  var given = project()
  before = reviewed(text)
  for line in before.lines {
    if before.concern_about(line) is some(concern) { given.load.confirmed[line.key] = concern }
  }

  after = reviewed(text, given: given)
  expect after.judgment.doubts.is_empty()
  expect after.items == before.items and after.judgment.account == before.judgment.account
}
