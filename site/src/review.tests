import ./helpers { kilograms }
import ./units

// The water is 300 + 90 = 390 kg, and 0.45 allows 450.
const rows = """
  CEMENT  1000 kg  1000 kg
  SAND    2120 kg  2120 kg  6  1.5
  WATER    300 L    300 L
  """
const headings = "Material  Target  Actual  Total moisture  Abs"

fn with_limit() -> Answers {
  var given = Answers {}
  given.project.settings[:max_ratio] = "0.45"
  given
}

fn judged(text: Str, given: Answers) -> Judgment { of(ticket.read(text), given).judgment }

test "a ticket and its typed water are judged together" {
  var given = with_limit()
  given.load.on_site = "12.5"
  judgment = judged("{headings}\n{rows}\nWater in drum: 7 L", given)
  expect judgment.account.water == kilograms(409.5)
  expect judgment.verdict == :passes and judgment.allowance == :remaining(40)
}

test "an unrecognized row or an unreadable field stops a pass" {
  expect judged("{headings}\n{rows}\nXJ-9  5  5", with_limit()).doubts == [:unrecognized_rows(1)]

  var given = with_limit()
  given.load.on_site = "5 or 6"
  given.project.settings[:water_tolerance] = ""
  expect judged("{headings}\n{rows}", given).doubts
    == [:unreadable_field("Water tolerance"), :unreadable_field("Added on site")]
}

test "with no heading, the columns and the basis both have to be confirmed" {
  var given = with_limit()
  expect judged(rows, given).doubts
    .starts_with([:assumed_columns, :unknown_basis, :no_moisture("SAND")])
  given.load.has_confirmed_columns = true
  given.project.bases[""] = :total
  expect judged(rows, given).allowance == :remaining(60)
}

test "a ticket that's pasted twice doesn't get twice the allowance" {
  judgment = judged("{headings}\n{rows}\n{headings}\n{rows}", with_limit())
  expect judgment.allowance is none and judgment.account.cement == kilograms(1000)
}

type Tenths = Int where 0 <= it <= 80

fn tenths(count: Tenths) -> Text { "{count / 10}.{count % 10}" }

// This works the load out as an inspector would on paper, in floating point.
test "any layout of a ticket agrees with the textbook sums" (
  sand: u8,
  moisture: Tenths,
  absorption: Tenths,
  water: u8,
) {
  separator = each("  ", " ", "\t", " | ", ";", ",")
  (wet, gallons) = (14_000 + Int(sand), 250 + Int(water))
  table_rows: List<List<Text>> = [
    ["Material", "Target", "Actual", "Total Moisture", "Absorption"],
    ["Type I Cement", "6000 lb", "6000 lb", "", ""],
    ["Sand 2", "14100 lb", "{wet} lb", tenths(moisture), tenths(absorption)],
    ["Water", "{gallons} gal", "{gallons} gal", "", ""],
  ]
  text = table_rows.map(cells => cells.join(separator)).join("\n")

  dry = F64(wet) / (1.0 + F64(moisture) / 1000.0)
  pounds = F64(gallons) * 8.34 + dry * F64(moisture - absorption) / 1000.0
  counted = F64(judged(text, with_limit()).account.water) / F64(units.Unit.pound.one())
  expect (counted - pounds).abs() < 0.0001
}

test "rows that name their own figures need no heading" {
  text = """
    Cement: target 1,000 kg, actual 1,000 kg
    Sand 2 - actual=2120kg target=2100kg absorption 1.5%, total moisture: 6%
    Water  Target: 300 L  Actual: 300 L
    """
  expect judged(text, with_limit()).allowance == :remaining(60)
  expect judged(text.replace("6%", ""), with_limit()).allowance is none
}

test "a whole ticket in a batching computer's layout is read without a question" {
  text = """
    Truck  Driver  User  Disp Ticket Num  Ticket ID  Time   Date
    412    1188    user  20931            88123      10:42  1/8/27
    Load Size   Mix Code   Returned   Qty   Mix Age   Seq   Load ID
    10.00 CYDS  4000AE                                D     91022
    Material   Design Qty   Required    Batched    % Var   % Free Moist   Actual Wat
    57 STONE     1800 lb    18090 lb   18090 lb    0.00%       0.50% M       11 gl
    SAND         1300 lb    13520 lb   13520 lb    0.00%       4.00% A       62 gl
    CEMENT      600.0 lb   6000.0 lb  6000.0 lb    0.00%
    WATER       31.00 gl   230.00 gl  229.00 gl   -0.43%                 229.00 gl
    Actual        Num Batches: 1                          Manual 10:42:10
    Load Total: 39520 lb  Design 0.431 Water/Cement 0.420 T  Design 310.0 gl  To Add: 8.0 gl
    Slump: 4.00 in  Water in Truck: 2.0 gl  Adjust Water: 0.0 gl / Load  Trim Water: -0.7 gl/ CYD
    """

  // The water is 90 + 520 + 231 × 8.34 = 2,536.54 lb, of the 2,700 allowed.
  expect judged(text, with_limit()).allowance == :remaining(19)
}
