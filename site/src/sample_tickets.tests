// The tickets that the tests share.

// Worked by hand, at 8.34 lb to the gallon:
//   sand    13,780 / 1.06 = 13,000 dry, 195 absorbed, 585 free    70.14 gal
//   stone   18,090 / 1.005 = 18,000 dry, 90 absorbed, 180 thirst  -21.58 gal
//   water   250 gal = 2,085 lb
//   air     128 oz = 8.34 lb                                      1.00 gal
// That's 2,498.34 lb, or 299.56 gal, on 6,000 lb of cement and ash, which is 0.4164. A ratio of
// 0.45 allows 2,700 lb, or 323.74 gal, and leaves 24.18 gal.
pub const plain_ticket = """
  Ticket 1042   Truck 7
  Material    Target      Actual      Total moisture   Absorption
  CEMENT      5,000 lb    4,980 lb
  FLY ASH     1,000 lb    1,020 lb
  SAND        13,700 lb   13,780 lb   6.0%             1.5%
  STONE       18,200 lb   18,090 lb   0.5%             1.5%
  WATER       252 gal     250 gal
  AIR         128 oz      128 oz
  """

pub const second_ticket = plain_ticket.replace("1042", "1043").replace("250 gal", "251 gal")

// The owner's tickets, whose fly ash is on its target. At a ratio of 0.45, A leaves 24.18 gal, so
// another 30 gal, or 250 lb of ice, make 0.459 and are 6 gal too many. B has those 30 gal, and C
// lacks its sand's moisture. D lacks its stone's too.
pub const ticket_a = plain_ticket.replace("1,000 lb", "1,020 lb")
pub const ticket_b = numbered(1043).replace("252 gal", "280 gal").replace("250 gal", "280 gal")
pub const ticket_c = numbered(1044).replace("6.0%", "    ")
pub const ticket_d = ticket_c.replace("1044", "1045").replace("0.5%", "    ")

// Ticket A again, with a gallon more.
pub const reprint = ticket_a.replace("250 gal", "251 gal")

pub fn numbered(number: Int) -> Text { ticket_a.replace("1042", "{number}") }

// Ticket A with a last column, which has these cells on the sand's and the water's rows.
pub fn with_column(name: Str, water: Str, sand: Str = "") -> Text {
  all = ticket_a.lines()
  cells = ["", name, "", "", sand, "", water, ""]
  List.filled_by(all.size, at => all[at].pad_end(66) + cells[at]).join("\n")
}

// It differs from A in two lines, so it isn't a correction of that.
pub const unnumbered_gravel = ticket_a.replace("Ticket 1042", "Acme").replace("STONE ", "GRAVEL")

// The sand has no moisture, and the last line is held until she counts it or leaves it out.
pub const unsettled_ticket =
  "{plain_ticket.replace("6.0%", "    ")}\nGallons added on job: 30 (driver)"

// A plant can batch two trucks alike, so any of these may be left as they were.
const weights = ["4,980", "1,020", "13,780", "18,090", "250 gal"]

pub fn with_other_weights(text: Str, changes: [Bool; 5]) -> Text {
  var changed = Text(text)
  for at, weight in weights {
    if changes[at] { changed = changed.replace(weight, weight.replace("0", "1")) }
  }

  changed
}
