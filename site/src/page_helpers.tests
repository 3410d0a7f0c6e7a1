import test_tabs { BrowserTab, css, open_tab }

// Worked by hand, at 8.34 lb to the gallon:
//   sand    13,780 / 1.06 = 13,000 dry, 195 absorbed, 585 free    70.14 gal
//   stone   18,090 / 1.005 = 18,000 dry, 90 absorbed, 180 thirst  -21.58 gal
//   water   250 gal = 2,085 lb
//   air     128 oz = 8.34 lb                                      1.00 gal
// That's 2,498.34 lb, or 299.56 gal, on 6,000 lb of cement and ash, which is 0.4164. A ratio of
// 0.45 allows 2,700 lb, or 323.74 gal, and leaves 24.18 gal.
pub const plain_ticket = """
  Ticket 1042   Truck 7
  Material    Target      Actual      Total moisture   Absorption
  CEMENT      5,000 lb    4,980 lb
  FLY ASH     1,000 lb    1,020 lb
  SAND        13,700 lb   13,780 lb   6.0%             1.5%
  STONE       18,200 lb   18,090 lb   0.5%             1.5%
  WATER       252 gal     250 gal
  AIR         128 oz      128 oz
  """

// Opens the page with a ticket, a ratio of 0.45, and room for the fly ash's 2% departure.
pub fn open_with(ticket_text: Str) -> BrowserTab {
  tab = open_tab("/")
  tab.click("Use my own ticket")
  tab.paste("Ticket text", ticket_text)
  tab.type("Highest water-cement ratio", "0.45")
  tab.type("Cement tolerance", "2")
  tab
}

pub fn paste_over(tab: BrowserTab, text: Str) {
  tab.press_in("Ticket text", "ctrl+a")
  tab.paste("Ticket text", text)
}

// Pastes a whole ticket as a correction of the open truck, which has this place in the log.
pub fn paste_correction(tab: BrowserTab, text: Str, load: Int = 1) {
  paste_over(tab, text)
  tab.click("Same truck as load {load}")
}

// Selects the first such part of the ticket's text.
pub fn select_in_box(tab: BrowserTab, part: Str) {
  text = tab.value("Ticket text")
  before = text.cut_text(part).0
  tab.press_in("Ticket text", "ctrl+home")
  for _ in 0..before.count("\n") { tab.press("down") }
  for _ in 0..(before.cut_last('\n').1 else before).char_count() { tab.press("right") }
  for _ in 0..part.char_count() { tab.press("shift+right") }
}

// Types over a part of the ticket's text, a key at a time.
pub fn retype(tab: BrowserTab, part: Str, keys: Str) {
  select_in_box(tab, part)
  if keys.is_empty() { tab.press("backspace") }
  for key in keys.chars {
    tab.press(if key == ' ' { "space" } else { "{key}" })
  }
}

pub fn hold_backspace(tab: BrowserTab) {
  tab.press_in("Ticket text", "ctrl+a")
  tab.press("right")
  for _ in 0..tab.value("Ticket text").char_count() { tab.press("backspace") }
}

pub fn headline(tab: BrowserTab) -> Text { tab.texts(css("#verdict h2")).join("") }

pub fn findings(tab: BrowserTab) -> List<Text> { tab.texts(css(".findings li")) }

// The ratio, its limit and the allowance.
pub fn figures(tab: BrowserTab) -> List<Text> { tab.texts(css("#verdict dd")) }

pub fn number_of(tab: BrowserTab, selector: Str, attribute: Str) -> F64 {
  tab.attribute(css(selector), attribute)?.to_float() else panic("that should be a number")
}
