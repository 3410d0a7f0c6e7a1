const in_columns = "Material      Target     Actual    Var %   Moist %   Abs %"
const run_together = "Material Target Actual Moist Abs"

fn under(heading_text: Str, line: Str) -> Row? {
  read(words.of(line), heading.read(words.of(heading_text)) else panic("that's a heading"))
}

test "a full row is read in order" {
  expect under(in_columns, "SAND  14,108 lb  14,080 lb  -0.2  4.5  1.2") == Row {
    label: "SAND",
    target: 14_108,
    actual: 14_080,
    unit: :pound,
    moisture: 4.5,
    absorption: 1.2,
  }
}

test "a blank cell is found by position, so an absorption isn't taken for the moisture" {
  row = under(in_columns, "SAND           14108      14080     -0.2               1.2")
  expect row == Row { label: "SAND", target: 14_108, actual: 14_080, absorption: 1.2 }
  expect under("Material\tTarget\tActual\tMoist\tAbs", "SAND\t14108\t14080\t\t1.2") == row
  expect under(run_together, "SAND 14108 14080 -- 1.2") == row
}

test "a lone percentage that isn't under a heading is left out" {
  expect under(run_together, "SAND 14108 14080 1.2")
    == Row { label: "SAND", target: 14_108, actual: 14_080 }
}

test "a number at the end of a label stays in the label" {
  expect under(in_columns, "WRDA 64          200        198     -1.0")?.label == "WRDA 64"
  expect under(run_together, "WRDA 64 200 oz 198 oz")?.label == "WRDA 64"
  expect under(run_together, "STONE 57 18000 18100")?.label == "STONE 57"
  expect under(run_together, "STONE 57 18000 18100 0.5 1.0")?.label == "STONE 57"
}

test "the design quantity isn't taken for the target" {
  headings = "Material Design Required Batched Var Moisture"
  full = Row { label: "CEMENT", target: 5640, actual: 5630 }
  expect under(headings, "CEMENT 564 5640 5630 -0.18%") == full
  expect under(headings, "CEMENT 5640 5630 -0.18%") == full
}

test "the weights can be the last columns" {
  expect under("Material Moist Abs Actual Target", "CEMENT 4990 5000")
    == Row { label: "CEMENT", target: 5000, actual: 4990 }
}

test "a unit can come from the label or the heading" {
  expect under("Item Target Actual (lb)", "Water (gal) 200 198")?.unit == :gallon
  expect under("Item Target Actual (lb)", "Cement 1L 500 498")?.unit == :pound
}

test "a row isn't read if its weights are blank, negative, garbled, huge or in two units" {
  line = each(
    "WATER 200 gal --",
    "WATER 200 -198",
    "Water added on site: 5 gal + 3 gal",
    "WATER 200 gal 1650 lb",
    "SAND 14108 14,O80",
    "SAND 14108 4.5%",
    "SAND 14108 9999999",
    "SAND 14108 14080 1 2 3 4",
  )
  expect under(run_together, line) is none
}

test "a variance that comes first isn't taken for a weight or a moisture" {
  expect under("Material\tVar\tMoist\tTarget\tActual", "SAND\t0.3\t\t14108\t14080")
    == Row { label: "SAND", target: 14_108, actual: 14_080 }
}

test "figures that a long label has pushed along aren't read by their positions" {
  expect under(in_columns, "CHILLED PLANT WATER      252        250")
    == Row { label: "CHILLED PLANT WATER", target: 252, actual: 250 }
}

test "with a blank cell, a variance isn't taken for the actual weight" {
  expect under("Material Design Target Actual Var", "WATER 242 gal 244 gal 0.8") is none
}

test "with single spaces, a number that ends a label doesn't fill in for a blank cell" {
  expect under("Material Moist Target Actual", "Sand 2 13063 13065")
    == Row { label: "Sand 2", target: 13_063, actual: 13_065 }
  expect under("Material Design Var Moist Target Actual", "STONE 57 1800 lb 0.3 18000 lb 18001 lb")
    is none
  expect under(run_together, "Slag 120 1088 1093") is none
}

test "of two moistures the free one is read, and one in gallons is no percentage" {
  expect under("Item  Target  Actual  Total Moist  Free Moist", "SAND  900  905  6  4.5")?.moisture
    == 4.5
  expect under(run_together, "SAND 900 905 12 gal 1.5")
    == Row { label: "SAND", target: 900, actual: 905, absorption: 1.5 }
}

test "a bin's number doesn't stand in for a blank moisture" {
  expect under("Material\tBin\tMoist\tTarget\tActual", "SAND\t3\t\t14108\t14080")
    == Row { label: "SAND 3", target: 14_108, actual: 14_080 }
}

test "a figure in a column that the page doesn't know isn't a moisture or an absorption" {
  (headings, line) = each(
    ("Material\tTarget\tActual\t+/-\tFree moist", "SAND\t13700\t13780\t0.58\t"),
    ("Material\tSG\tFree moist\tTarget\tActual", "SAND\t2.65\t\t13700\t13780"),
    ("Material  Target  Actual  Absorp (gal)", "SAND      13700   13780   8"),
  )
  row = under(headings, line) else panic("its weights are plain")
  expect (row.actual, row.moisture, row.absorption) == (13_780, none, none)
}

test "two headings that are one space apart don't move a figure into a blank moisture" {
  headings = "Material   Target   Actual   Temp Var   Free Moist"
  expect under(headings, "SAND       13700    13780    68   0.6")
    == Row { label: "SAND", target: 13_700, actual: 13_780 }
}

test "a row with more figures than columns doesn't give its first cell to the label" {
  headings = "Material   Design   Abs   Temp Var   Target   Actual"
  expect under(headings, "SAND       130      --    18   0.6   1300     1301") is none
}

test "two rows that have run together aren't read as the second alone" {
  expect under(run_together, "HOT WATER  200  200  COLD WATER  500  500") is none
}

test "1.055 kg of stone isn't read as about one kilogram" {
  expect under(run_together, "STONE  1.050 kg  1.055 kg  2,0  1,0") is none
}

type Thousands = Int where 1000 <= it < 30_000

test "a weight with its thousands marked is read in full, or not at all" (weight: Thousands) {
  printed = "{weight.with_commas().replace(",", each(",", "."))}{each("", " kg", "kg*", " L")}"
  (label, moisture) = each(
    ("Cement", ""),
    ("Slag", ""),
    ("Sand", ""),
    ("CA-67", ""),
    ("Water", ""),
    ("XJ-9", "4,5 1,0"),
  )
  found = under(run_together, "{label} {printed} {printed} {moisture}") else return
  expect (printed, found.actual) == (printed, Amount(weight))
}

test "a small amount can still have three decimal places" {
  line = each("Plasticizer 1.250 kg 1.255 kg", "XJ-9 1.250 L 1.255 L", "Site water: 1.255 gal")
  expect under(run_together, line)?.actual == 1.255
}
