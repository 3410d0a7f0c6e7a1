// Sets up a pour on the page, and reads its log back.
import csv
import test_tabs { BrowserTab, css, open_tab }
import ./page_helpers { paste_over }
import ./sample_tickets { ticket_a, ticket_b, ticket_c }

pub const ratio_field = "Highest water-cement ratio"

pub fn open_pour() -> BrowserTab {
  tab = open_tab("/")
  tab.click("Use my own ticket")
  tab.type(ratio_field, "0.45")
  tab
}

pub fn open_decided(text: Str, gallons: Str, decision: Str) -> BrowserTab {
  tab = open_pour()
  tab.paste("Ticket text", text)
  tab.type("Added on site", gallons)
  tab.click(decision)
  tab
}

// Ticket A's entry, with 20 gal added on site.
pub const a_with_20_gal = "1042 | Within limits | 0.445 | 0.450 | 20 gal | 4 gal left"

// Ticket A's entry, once its reprint and 2 gal more have been taken for the same truck's.
pub const reprint_with_22_gal = "1042 | Within limits | 0.449 | 0.450 | 22 gal | 1 gal left"

// C is left open, and the log is `three_trucks`.
pub fn open_three_trucks() -> BrowserTab {
  tab = open_pour()
  tab.paste("Ticket text", ticket_a)
  tab.type("Added on site", "20")
  tab.click("Next truck")
  tab.paste("Ticket text", ticket_b)
  paste_over(tab, ticket_c)
  tab
}

pub const three_trucks: List<Text> = [
  "1042 | Within limits | 0.445 | 0.450 | 20 gal | 4 gal left",
  "1043 | Outside limits | 0.459 | 0.450 | 0 gal | over by 6 gal",
  "1044 | Can’t pass yet | – | 0.450 | 0 gal | –",
]

pub fn entries(tab: BrowserTab) -> List<Text> {
  tab.texts(css("#log tbody td:nth-child(-n + 6):not([colspan])"))
    .chunks(6)
    .map(cells => cells.join(" | "))
}

pub fn names(tab: BrowserTab) -> List<Text> { tab.texts(css("#log .row-link")) }

pub fn remarks(tab: BrowserTab) -> List<Text> { tab.texts(css("#log tbody td:nth-child(7)")) }

pub fn decisions(tab: BrowserTab) -> List<Text> { tab.texts(css("#log tbody td:nth-child(8)")) }

pub fn notes(tab: BrowserTab) -> List<Text> { tab.texts(css("#log tbody td:nth-child(9)")) }

pub fn summary(tab: BrowserTab) -> List<Text> { tab.texts(css(".totals dd")) }

// The rows of the file, with its heading first.
pub fn downloaded(tab: BrowserTab) -> List<List<Text>> {
  tab.click("Download log")
  file = tab.downloads().last() else panic("it should have been downloaded")
  expect file.name == "pour-log.csv" and file.text().starts_with("\u{feff}")
  csv.rows(file.text(), ',')
}

// The file's trucks, in the form of `entries`.
pub fn entries_in_file(tab: BrowserTab) -> List<Text> {
  downloaded(tab)[1..].map(row => row[..6].join(" | "))
}

pub fn remarks_in_file(tab: BrowserTab) -> List<Text> { downloaded(tab)[1..].map(row => row[6]) }

pub const sand_field = "Total moisture of SAND"

// Ticket C has taken A's moisture and been erased, and B has followed it.
pub fn expect_c_logged_with_taken_moisture(tab: BrowserTab) {
  expect entries(tab)[1..] == [
    "1044 | Within limits | 0.417 | 0.450 | 0 gal | 24 gal left",
    "1043 | Outside limits | 0.459 | 0.450 | 0 gal | over by 6 gal",
  ]
  expect remarks(tab) == ["", "SAND moisture from 1042.", ""]
}

pub fn offers(tab: BrowserTab) -> List<Text> { tab.texts(css(".moisture button")) }
