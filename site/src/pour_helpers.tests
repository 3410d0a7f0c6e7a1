// The owner's tickets for the pour log. At a ratio of 0.45, A leaves 24 gal, B is over by 6, and C
// lacks its sand's moisture. D lacks its stone's too.
import test_tabs { BrowserTab, css, open_tab }
import ./page_helpers { paste_over, plain_ticket }

pub const ticket_a = plain_ticket.replace("1,000 lb", "1,020 lb")
pub const ticket_b = numbered(1043).replace("252 gal", "280 gal").replace("250 gal", "280 gal")
pub const ticket_c = numbered(1044).replace("6.0%", "    ")
pub const ticket_d = ticket_c.replace("1044", "1045").replace("0.5%", "    ")

pub fn numbered(number: Int) -> Text { ticket_a.replace("1042", "{number}") }

pub const ratio_field = "Highest water-cement ratio"

pub fn open_pour() -> BrowserTab {
  tab = open_tab("/")
  tab.click("Use my own ticket")
  tab.type(ratio_field, "0.45")
  tab
}

// C is left open, and the log is `three_trucks`.
pub fn open_three_trucks() -> BrowserTab {
  tab = open_pour()
  tab.paste("Ticket text", ticket_a)
  tab.type("Added on site", "20")
  tab.click("Next truck")
  tab.paste("Ticket text", ticket_b)
  paste_over(tab, ticket_c)
  tab
}

pub const three_trucks: List<Text> = [
  "1042 | Within limits | 0.445 | 0.450 | 20 gal | 4 gal left",
  "1043 | Outside limits | 0.459 | 0.450 | 0 gal | over by 6 gal",
  "1044 | Can’t pass yet | – | 0.450 | 0 gal | –",
]

pub fn entries(tab: BrowserTab) -> List<Text> {
  tab.texts(css("#log tbody td:nth-child(-n + 6):not([colspan])"))
    .chunks(6)
    .map(cells => cells.join(" | "))
}

pub fn remarks(tab: BrowserTab) -> List<Text> { tab.texts(css("#log tbody td:nth-child(7)")) }

pub fn summary(tab: BrowserTab) -> List<Text> { tab.texts(css(".totals dd")) }

pub const sand_field = "Total moisture of SAND"

pub fn offers(tab: BrowserTab) -> List<Text> { tab.texts(css(".moisture button")) }
