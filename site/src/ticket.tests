const headings = "Material  Target  Actual  Moist  Abs"

fn role_below(line: Str) -> Role { read("{headings}\n{line}").entries[1].role }

fn role_above(line: Str) -> Role { read("{line}\n{headings}").entries[0].role }

test "entries keep their line numbers across blank lines" {
  ticket = read("Acme Ready Mix\r\n\r\n{headings}\r\nSAND  100  101  5  1\r\n")
  expect ticket.entries.map(entry => (entry.line, entry.role))
    == [(1, :remark), (3, :heading), (4, :ingredient)]
  expect ticket.heading == "Material Target Actual Moist Abs"
}

test "paperwork, totals and limits are remarks" {
  line = each(
    "Ticket 20931   Truck 412",
    "Total  39,000 lb  39,012 lb",
    "Total water: 300 gal",
    "Water to add: 12 gal",
    "Max water added on site: 12 gal",
    "Water added on site: ______ gal",
    "Water/Cement 0.44",
    "-----------",
    "Caution: wet cement can burn the skin",
  )
  expect role_below(line) == :remark and role_above(line) == :remark
}

test "in the table, anything else with a figure or an ingredient's name is held as a row" {
  line = each("XJ-9  500", "SAND", "SAND  14,1OO  14,O8O", "14108  14080", "MIX WATER  200  199")
  expect role_below(line) == :ingredient
}

test "a row isn't mistaken for a remark by one of its words" {
  line = each(
    "GL 3000  50 oz  50 oz",
    "MIX WATER  2OO  199",
    "HOT WATER  50 gal  Temp 140",
    "Sand 14,050 lb, total moisture 5%",
    "JOB XJ-9  20 oz",
  )
  expect role_below(line) == :ingredient
}

test "water is held as a row wherever it's mentioned" {
  line = each(
    "Water added on site: 5",
    "Total water added on site: 10 gal",
    "Driver added 5 gal of water at the pump",
    "Driver added 5 gal",
    "Water added on site (max 12 gal): 5 gal",
    "PLANT WATER 200 gal",
    "TRIM WATER  10 gal  10 gal",
  )
  expect role_below(line) == :ingredient and role_above(line) == :ingredient
}

test "added water and ice are held in any spelling, and beside a total or a limit" {
  line = each(
    "Trim H2O added 30",
    "Extra ltr at job: 30",
    "Load total 39124 lb Ice 250 lb",
    "Temp 72 250 lb ice total 39124 lb",
    "Total: ____ Ice: 250",
    "Ice used to hold temp: 250",
    "Ice temp 28 F, 250 lb",
    "Max extra water 12 gal, used 30",
    "Max water: ____ Extra water: 30 gal",
    "Allowed extra water: 12 gal",
  )
  expect role_below(line) == :ingredient and role_above(line) == :ingredient
}

test "totals of ice, plain limits, blanks and warnings are remarks" {
  line = each(
    "Total ice: 250 lb",
    "Ice total: 250 lb",
    "Total water and ice: 280 gal",
    "Ice temp: 28 F",
    "Job invoice 5521, price 120",
    "Maximum extra H2O: 1,200.5 L",
    "Max. water added 7 L/m3",
    "Max ice: 250 lb",
    "Extra water: ______ gal",
    "Ice: ______ lb",
    "Extra water:       gal",
    "Extra water ....... gal",
    "No extra water",
  )
  expect role_below(line) == :remark and role_above(line) == :remark
}

expect role_above("Project: City Ice Rink   Ticket 1042") == :remark

test "a line's words and its figure are held even when they're in different statements" {
  (line, roles) = each(
    ("Max water added: 12 gal   Actual: 30", [Role.ingredient, :ingredient]),
    ("Water added: yes   Amount: 30", [Role.ingredient, :ingredient]),
    ("Water added on site: 10 gal   Trim extra: 20", [Role.ingredient, :ingredient]),
    ("Truck: 7   Water added: ____", [Role.remark, :ingredient]),
    ("Max water added: 12 gal   Water added on site: 5 gal", [Role.remark, :ingredient]),
  )
  expect read("{line}\n{headings}").entries[..2].map(entry => entry.role) == roles
}

test "a caption reaches down a column of figures, and no further" {
  entries = read("Water added (gal)\n10\n20\nTicket\n1042\n{headings}").entries
  expect entries.map(entry => entry.role)
    == [:remark, :ingredient, :ingredient, :remark, :remark, :heading]
}

test "a row below a warning isn't taken for its figures" {
  label = each("CEM1", "H2O", "57STONE")
  entry = read("{headings}\nNo water added\n{label}  500 lb  498 lb").entries[2]
  expect entry.caption is none and entry.row?.actual == 498
}

test "water in the drum is picked out of a footer" {
  gap = each(" ", "   ")
  ticket = read("Slump: 4.00 in{gap}Water in Truck: 5.0 gl{gap}Trim Water: -1.0 gl/ CYD")
  expect ticket.entries.map(entry => (entry.text, entry.role)) == [
    ("Slump: 4.00 in", :remark),
    ("Water in Truck: 5.0 gl", :ingredient),
    ("Trim Water: -1.0 gl/ CYD", :remark),
  ]
}

test "a comma-separated ticket is read" {
  ticket = read("Material,Target,Actual,Moist,Abs\nStone 57,\"18,000\",18100,,1.0")
  expect ticket.entries[1].row
    == Row { label: "Stone 57", target: 18_000, actual: 18_100, absorption: 1 }
}

const scraps = [
  "SAND",
  "Water in truck:",
  "5",
  "14,080",
  "lb",
  "-",
  "%",
  "\n",
  "\t",
  " ",
  "é",
  headings,
]

test "every word of any ticket is in exactly one entry, in order" (picks: List<u8>) {
  text = picks.map(pick => scraps[Int(pick) % scraps.size]).join(" ")
  kept = read(text).entries.map(entry => entry.text).join(" ")
  expect kept == text.words().list().join(" ")
}

test "no text makes the reader panic" (text: Text) { _ = read("{headings}\n{text}") }

test "each row is read under the nearest heading above it" {
  second = "Material  Actual  Target  Free Moist"
  entries = read("{headings}\nSAND  900  905  6  1\n{second}\nSTONE  810  800  2").entries
  expect entries.map(entry => entry.row?.actual) == [none, 905, none, 810]
  expect entries[1].basis is none and entries[3].basis == :free
}

test "a long serial number doesn't stop the page" {
  entries = read("Material Design Target Actual\nSeal 1234567890123456 600 7").entries
  expect entries[1].role == :ingredient
}

const first_columns = ["", "Design", "Var", "Moist", "SG Abs", "Added"]

const extreme_figures = [
  "0", "7", "600", "--", "9223372036854775", "-9223372036854775.807", "1.000",
]

test "no figures of any size do, under any heading" (first: u8, picks: [u8; 5], count: u8) {
  numbers = picks[..Int(count) % 6].map(it => extreme_figures[Int(it) % extreme_figures.size])
  line = "{each("Seal", "Water added", "Site water")} {numbers.join(each(" ", "   "))}"
  _ = read("Material {first_columns[Int(first) % first_columns.size]} Target Actual\n{line}")
}

test "a text has rows if it has an ingredient's weights, even ones that can't be read" {
  expect has_rows(each("CEM1 4230 4245", "Hot water 50 gal", "CEMENT 5,OOO 4,98O"))
}

test "and not if it only has words, paperwork or a stray figure" {
  expect not has_rows(
    each("hello", "water", "Call Sam at 5", "Ticket 1042   Truck 7", "Total water: 300 gal")
  )
}
