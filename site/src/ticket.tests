const headings = "Material  Target  Actual  Moist  Abs"

fn role_below(line: Str) -> Role { read("{headings}\n{line}").entries[1].role }

fn role_above(line: Str) -> Role { read("{line}\n{headings}").entries[0].role }

test "entries keep their line numbers across blank lines" {
  ticket = read("Acme Ready Mix\r\n\r\n{headings}\r\nSAND  100  101  5  1\r\n")
  expect ticket.entries.map(entry => (entry.line, entry.role))
    == [(1, :remark), (3, :heading), (4, :ingredient)]
  expect ticket.heading == "Material Target Actual Moist Abs"
}

test "paperwork, totals and limits are remarks" {
  line = each(
    "Ticket 20931   Truck 412",
    "Total  39,000 lb  39,012 lb",
    "Total water: 300 gal",
    "Water to add: 12 gal",
    "Max water added on site: 12 gal",
    "Water added on site: ______ gal",
    "Water/Cement 0.44",
    "-----------",
    "Caution: wet cement can burn the skin",
  )
  expect role_below(line) == :remark and role_above(line) == :remark
}

test "in the table, anything else with a figure or an ingredient's name is held as a row" {
  line = each("XJ-9  500", "SAND", "SAND  14,1OO  14,O8O", "14108  14080", "MIX WATER  200  199")
  expect role_below(line) == :ingredient
}

test "a row isn't mistaken for a remark by one of its words" {
  line = each(
    "GL 3000  50 oz  50 oz",
    "MIX WATER  2OO  199",
    "HOT WATER  50 gal  Temp 140",
    "Sand 14,050 lb, total moisture 5%",
    "JOB XJ-9  20 oz",
  )
  expect role_below(line) == :ingredient
}

test "water is held as a row wherever it's mentioned" {
  line = each(
    "Water added on site: 5",
    "Total water added on site: 10 gal",
    "Driver added 5 gal of water at the pump",
    "Driver added 5 gal",
    "Water added on site (max 12 gal): 5 gal",
    "PLANT WATER 200 gal",
    "TRIM WATER  10 gal  10 gal",
  )
  expect role_below(line) == :ingredient and role_above(line) == :ingredient
}

test "water in the drum is picked out of a footer" {
  gap = each(" ", "   ")
  ticket = read("Slump: 4.00 in{gap}Water in Truck: 5.0 gl{gap}Trim Water: -1.0 gl/ CYD")
  expect ticket.entries.map(entry => (entry.text, entry.role)) == [
    ("Slump: 4.00 in", :remark),
    ("Water in Truck: 5.0 gl", :ingredient),
    ("Trim Water: -1.0 gl/ CYD", :remark),
  ]
}

test "a comma-separated ticket is read" {
  ticket = read("Material,Target,Actual,Moist,Abs\nStone 57,\"18,000\",18100,,1.0")
  expect ticket.entries[1].row
    == Row { label: "Stone 57", target: 18_000, actual: 18_100, absorption: 1 }
}

const scraps = [
  "SAND",
  "Water in truck:",
  "5",
  "14,080",
  "lb",
  "-",
  "%",
  "\n",
  "\t",
  " ",
  "é",
  headings,
]

test "every word of any ticket is in exactly one entry, in order" (picks: List<u8>) {
  text = picks.map(pick => scraps[Int(pick) % scraps.size]).join(" ")
  kept = read(text).entries.map(entry => entry.text).join(" ")
  expect kept == text.words().list().join(" ")
}

test "no text makes the reader panic" (text: Text) { _ = read("{headings}\n{text}") }
