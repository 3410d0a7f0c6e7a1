// Draws lines that meet the rule for added water and ice, and follows each to the load's verdict.
import ./draw_helpers { gaps, other_facts, pick, project, reviewed, reviewed_with }
import ./lines
import ./review { Review }
import ./units { Unit }

fn water_beyond_ticket(checked: Review) -> Int {
  checked.judgment.account.water - reviewed_with("", 0).judgment.account.water
}

// Each of these is 30 of some unit.
const tellings: List<(Text, Unit)> = [
  ("Water ADDED~: 30 gal", :gallon),
  ("ADDED water~ 30 gal", :gallon),
  ("Water ADDED on site~: 30 gal", :gallon),
  ("Gallons ADDED~: 30", :gallon),
  ("ADDED gl~ = 30", :gallon),
  ("ADDED~ 30gals", :gallon),
  ("30 gal ADDED~", :gallon),
  ("H2O ADDED~: 30 lb", :pound),
  ("ADDED WTR~ 30 lbs", :pound),
  ("ADDED wat~: 30 kg", :kilogram),
  ("Litres ADDED~: 30", :liter),
  ("ADDED~: 30 L", :liter),
  ("Ice~: 30 lb", :pound),
  ("30 kg of ICE~", :kilogram),
  ("Ice (lb)~ 30", :pound),
]

const adding_words = ["added", "ADDED", "Extra", "additional"]

const qualifiers = [
  "",
  "",
  " to adjust slump",
  " at job",
  " from trim",
  " for design temp",
  " by driver",
  " of held amount",
  " to net ratio",
]

data Telling { wording: u16, adding_word: u16, qualifier: u16, before: u16?, after: u16?, gap: u16 }

fn Telling.unit(self) -> Unit { tellings[Int(@wording) % tellings.size].1 }

fn Telling.line(self) -> Text {
  core = tellings[Int(@wording) % tellings.size].0
  @among_facts(
    core
      .replace("ADDED", pick(adding_words, @adding_word))
      .replace("~", pick(qualifiers, @qualifier))
  )
}

fn Telling.among_facts(self, core: Str) -> Text {
  var line = Text(core)
  if @before is some(draw) { line = pick(other_facts, draw) + pick(gaps, @gap) + line }
  if @after is some(draw) { line += pick(gaps, @gap) + pick(other_facts, draw) }
  line
}

test "no allowance is given until added water or ice is counted" (told: Telling, place: u16) {
  line = told.line()
  checked = reviewed_with(line, place)
  if checked.judgment.allowance is none {
    expect checked.lines.any(it => it.is_unrecognized())
  } else {
    expect (line, water_beyond_ticket(checked)) == (line, told.unit().mass(30))
  }
}

const captions = [
  "Water ADDED (gal)",
  "ADDED gallons:",
  "Slump   Air   ADDED H2O",
  "Truck | Total | Ice",
  "Max water ADDED",
  "Ice (lb)",
]

const figure_lines = [
  "30", "30 gal", "4.0   6.0   30", "4 in | 6% | 30", "10:42  72F  30", "--  30",
]

const line_breaks = ["\n", "\r\n", "\n\n", "\n-------\n"]

test "figures under those words are always asked about" (
  caption: u16,
  adding_word: u16,
  line_break: u16,
  numbers: u16,
  place: u16,
) {
  words_above = pick(captions, caption).replace("ADDED", pick(adding_words, adding_word))
  below = pick(figure_lines, numbers)
  checked = reviewed_with("{words_above}{pick(line_breaks, line_break)}{below}", place)
  expect checked.judgment.allowance is none
  expect checked.lines.any(line => line.is_unrecognized() and line.entry.text.contains("30"))
}

// The inspector agrees to count every addition that she's asked about.
fn after_agreeing(text: Str, place: u16) -> Review {
  var given = project()
  for line in reviewed_with(text, place).lines {
    if line.is_unrecognized() and line.entry.is_addition {
      lines.choose(edit given, line, :count_as(:added_water))
    }
  }

  reviewed_with(text, place, given: given)
}

const stray_figures = ["", "", " 4.0", " + 5 gal", " Truck 7", " (max 12 gal)", "   Total 280 gal"]

test "the only amount that can be counted is the one that was added" (
  told: Telling,
  stray: u16,
  place: u16,
) {
  line = told.line() + pick(stray_figures, stray)
  checked = after_agreeing(line, place)
  counted = water_beyond_ticket(checked)
  expect (line, counted) == (line, told.unit().mass(30))
    or (counted == 0 and checked.judgment.allowance is none)
}

const actual_amounts = [
  "Actual water: 30 gal",
  "ACTUAL H2O 30 gl",
  "Actual (gal): 30",
  "Actual 30 gal",
  "Actual: 30",
  "Design 24 gal   Actual 30 gal",
  "Design water: 24 gal   Actual water: 30 gal",
]

test "an actual amount under those words is asked about, and no other figure is counted for it" (
  told: Telling,
  caption: u16,
  line_break: u16,
  place: u16,
) {
  words_above = pick(captions, caption).replace("ADDED", pick(adding_words, told.adding_word))
  below = told.among_facts(pick(actual_amounts, told.wording))
  text = "{words_above}{pick(line_breaks, line_break)}{below}"
  is_asked = reviewed_with(text, place).lines
    .any(it => it.is_unrecognized() and it.entry.text.contains("30"))
  expect (text, is_asked) == (text, true)

  agreed = after_agreeing(text, place)
  if agreed.judgment.allowance is not none {
    expect (text, water_beyond_ticket(agreed)) == (text, Unit.gallon.mass(30))
  }
}

test "a total, a ratio or a slump under those words asks nothing, nor does a line further down" {
  below = each(
    "Total water: 300 gal",
    "Actual W/C 0.42",
    "Actual slump 4 in",
    "Driver: Sam\nActual water: 298 gal",
  )
  expect (below, reviewed_with("Water added on site\n{below}", 8).judgment.allowance)
    == (below, :remaining(24))
}

const limits = [
  "Max water ADDED on site: 12 gal",
  "Maximum ADDED water 12 gal",
  "Water ADDED on site: 12 gal max",
  "Water ADDED on site: 12 gal   (max)",
  "Max   water ADDED on site: 12 gal",
  "Water ADDED on site: <12 gal",
  "Water ADDED on site, not to exceed: 12 gal",
  "Allowable water ADDED on site: 12 gal",
  "ADDED water up to 12 gal",
  "Ice limit: 12 lb",
  "Max water ADDED (gal)\n12",
]

test "a limit is never counted as water" (told: Telling, has_note: Bool, place: u16) {
  limit = pick(limits, told.wording).replace("ADDED", pick(adding_words, told.adding_word))
  text = told.among_facts(if has_note { "Note: {limit}" } else { limit })
  expect (text, water_beyond_ticket(after_agreeing(text, place))) == (text, 0)
}

test "water that's told of twice is never counted twice unasked" (
  first: Telling,
  second: Telling,
  place: u16,
) {
  if first.unit() != second.unit() { return }
  text = "{first.line()}\n{second.line()}"

  // Both labels are known from earlier trucks.
  var given = project()
  for line in reviewed_with(text, place).lines {
    if line.entry.is_addition { given.project.labels[line.entry.label_key()] = :added_water }
  }

  expect water_beyond_ticket(reviewed_with(text, place, given: given)) <= first.unit().mass(30)
}

test "site water that doesn't say it was added isn't counted at the wrong figure" {
  line = each("Water in truck: 30 gal 4.0", "Site water 10 + 20 gal", "Site water: 28 gal, 2 gal")
  expect reviewed_with(line, 8).judgment.allowance is none
}

const later_waters = [
  "Water in truck",
  "Water left in the drum",
  "Wash water",
  "Site water",
  "Water on job",
  "Temper H2O",
  "Water added on site",
]

// Each tells of at least 30 gal.
const later_amounts = [
  "30 gal", "30 gal 4.0", "10 + 20 gal", "28 gal, 2 gal", "10 gal, 20 gal", "2 x 15 gal", ">20 gal",
  "30 Truck 7 gal", "30 gal 12", "10/10, 10 gal",
]

test "drum and site water is counted in full or asked about, whatever figures are beside it" (
  told: Telling,
  amount: u16,
  has_colon: Bool,
  place: u16,
) {
  // What follows "Design" is the plant's own figure.
  if told.before is some(draw) and pick(other_facts, draw) == "Design" { return }

  label = pick(later_waters, told.wording)
  text = told.among_facts("{label}{if has_colon { ":" } else { "" }} {pick(later_amounts, amount)}")
  checked = reviewed_with(text, place)
  if checked.judgment.allowance is not none {
    expect (text, water_beyond_ticket(checked)) == (text, Unit.gallon.mass(30))
  }
}

test "water in a column of its own, on the plant water's row, isn't passed over" {
  text = """
    Material   Target      Actual      Free moist   Added on site
    CEMENT     6,000 lb    6,000 lb
    SAND       13,700 lb   13,780 lb   4.0%
    STONE      18,200 lb   18,090 lb   0.5%
    WATER      230 gal     230 gal                  30 gal
    """
  expect reviewed(text).judgment.allowance is none
}

test "a column of added water is asked about exactly when it has some, wherever it stands" {
  name = each("Added on site", "Water Added (gal)", "Extra", "Site water", "Temper")
  amount = each("30", "30 gal", "0", "--", "")
  var names: List<Text> = ["Material", "Target", "Actual", "Moist"]
  var cells: List<Text> = ["WATER", "230 gal", "230 gal", each("", "--")]
  at = each(1..=4)
  names.insert(at, name)
  cells.insert(at, amount)

  gap = each("\t", " ", "  ")
  text = if each(false, true) {
    [names, cells].map(row => row.map(cell => cell.pad_end(20)).join("")).join("\n")
  } else {
    [names, cells].map(row => row.filter(cell => gap == "\t" or cell != "").join(gap)).join("\n")
  }

  line = reviewed(text).lines[1]
  if amount.starts_with("30") {
    expect (text, line.is_unrecognized()) == (text, true)
  } else if text.has('\t') {
    expect (text, line.ingredient()?.actual) == (text, 230)
  }
}
