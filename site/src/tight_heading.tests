// Follows a table that has two columns' names a single space apart.
import ./draw_helpers { project }
import ./review { Review }
import ./ticket

fn reviewed(text: Str) -> Review { review.of(ticket.read(text), project()) }

const under_percent_sign = """
  Material  Target     Actual       % Free Moist
  CEMENT    6,000 lb   6,000 lb   0.0
  SAND      13,700 lb  13,780 lb  0.6
  STONE     18,000 lb  18,090 lb  0.5
  WATER     220 gal    220 gal    0.0
  """

const under_temperature = """
  Material  Target     Actual     Temp Total Moist   Absorption
  Cement    2560 kg    2565 kg
  Sand      6410 kg    6450 kg    4                  1.1
  Stone     7790 kg    7760 kg    4                  0.8
  Water     660 L      668 L
  """

test "a variance or a temperature doesn't stand in for a blank moisture" {
  expect reviewed(under_percent_sign).judgment.doubts
    == [:no_moisture("SAND"), :no_moisture("STONE")]
  expect reviewed(under_temperature).judgment.doubts
    == [:no_moisture("Sand"), :no_moisture("Stone")]
}
