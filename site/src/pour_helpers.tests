// The owner's tickets for the pour log. At a ratio of 0.45, A leaves 24 gal, B is over by 6, and C
// lacks its sand's moisture.
import ./page_helpers { plain_ticket }

pub const ticket_a = plain_ticket.replace("1,000 lb", "1,020 lb")
pub const ticket_b = numbered(1043).replace("252 gal", "280 gal").replace("250 gal", "280 gal")
pub const ticket_c = numbered(1044).replace("6.0%", "    ")

pub fn numbered(number: Int) -> Text { ticket_a.replace("1042", "{number}") }
