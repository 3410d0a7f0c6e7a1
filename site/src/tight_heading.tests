// Follows a table that has two columns' names a single space apart.
import ./draw_helpers { pick, reviewed }
import ./ticket

const under_percent_sign = """
  Material  Target     Actual       % Free Moist
  CEMENT    6,000 lb   6,000 lb   0.0
  SAND      13,700 lb  13,780 lb  0.6
  STONE     18,000 lb  18,090 lb  0.5
  WATER     220 gal    220 gal    0.0
  """

const under_temperature = """
  Material  Target     Actual     Temp Total Moist   Absorption
  Cement    2560 kg    2565 kg
  Sand      6410 kg    6450 kg    4                  1.1
  Stone     7790 kg    7760 kg    4                  0.8
  Water     660 L      668 L
  """

test "a variance or a temperature doesn't stand in for a blank moisture" {
  expect reviewed(under_percent_sign).judgment.doubts
    == [:no_moisture("SAND"), :no_moisture("STONE")]
  expect reviewed(under_temperature).judgment.doubts
    == [:no_moisture("Sand"), :no_moisture("Stone")]
}

const neighbors = ["%", "Pct", "(%)", "Temp", "Temp %", "Var", "Var %", "+/-", "Bin", "Slump"]

// The neighbor's figure is 9, which is neither the moisture of 4.5 nor the absorption of 1.5.
data Layout { neighbor: u16, is_before_moisture: Bool, has_moisture: Bool, has_absorption: Bool }

fn Layout.ticket(self, moisture_name: Str, figure: Str) -> Text {
  var columns: List<(Text, Text)> = [
    ("Material ", "SAND"),
    ("Target    ", "13,700 lb"),
    ("Actual      ", "13,780 lb"),
    ("{moisture_name}  ", if @has_moisture { "4.5" } else { "" }),
    ("Absorption", if @has_absorption { "1.5" } else { "" }),
  ]

  // A figure that's wider than the neighbor's name sticks out to the left.
  name = pick(neighbors, @neighbor).pad_start(figure.size)
  columns.insert(if @is_before_moisture { 3 } else { 4 }, (name, figure))
  names = columns.map(column => column.0).join(" ")
  "{names}\n{columns.map(column => column.1.pad_end(column.0.size)).join(" ")}"
}

test "a moisture or an absorption is its own figure or none, whatever is named just before it" (
  layout: Layout,
) {
  text = layout.ticket(each("Free Moist", "Total Moisture", "Moist", "MC"), each("9", "9.0"))
  found = ticket.read(text).entries[1].row else return
  is_right = (found.moisture is none or (layout.has_moisture and found.moisture == 4.5))
    and (found.absorption is none or (layout.has_absorption and found.absorption == 1.5))
  expect (text, is_right) == (text, true)
}

test "nor is a figure taken for the moisture if it lines up with nothing" {
  gap = each(" ", "  ")
  names = ["Material", "Target", "Actual", "{each("%", "Pct", "Temp")} Free Moist"]
  text = "{names.join(gap)}\n{["SAND", "13,700 lb", "13,780 lb", "0.6"].join(gap)}"
  expect (text, ticket.read(text).entries[1].row?.moisture) == (text, none)
}

test "a figure that's plainly the moisture is still read" {
  text = each(
    "Material   Target   Actual   % Free Moist\nSAND       13700    13780    4.5",
    "Material   Target   Actual   % Free Moist\nSAND       13700    13780             4.5",
    "Material   Target   Actual   Temp Total Moist\nSAND       13700    13780         4.5",
    "Material\tTarget\tActual\t% Free Moist\nSAND\t13700\t13780\t4.5",
    "Material Target Actual % Var % Moist % Abs\nSAND 13700 13780 0.6 4.5 1.5",
    "Sand: target 13700 lb, actual 13780 lb, probe moisture 4.5%",
  )
  expect (text, ticket.read(text).entries.last()?.row?.moisture) == (text, 4.5)
}
