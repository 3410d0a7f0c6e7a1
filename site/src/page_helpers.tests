// Works the page as she would, and reads back the open truck.
import test_tabs { BrowserTab, css, open_tab }

// Opens the page with a ticket, a ratio of 0.45, and room for the fly ash's 2% departure.
pub fn open_with(ticket_text: Str) -> BrowserTab {
  tab = open_tab("/")
  tab.click("Use my own ticket")
  tab.paste("Ticket text", ticket_text)
  tab.type("Highest water-cement ratio", "0.45")
  tab.type("Cement tolerance", "2")
  tab
}

pub fn paste_over(tab: BrowserTab, text: Str) {
  tab.press_in("Ticket text", "ctrl+a")
  tab.paste("Ticket text", text)
}

// Pastes a whole ticket as a correction of the open truck, which has this place in the log.
pub fn paste_correction(tab: BrowserTab, text: Str, load: Int = 1) {
  paste_over(tab, text)
  tab.click("Same truck as load {load}")
}

pub fn paste_at_end(tab: BrowserTab, text: Str) {
  tab.press_in("Ticket text", "ctrl+end")
  tab.paste("Ticket text", text)
}

// Selects the first such part of the ticket's text.
pub fn select_in_box(tab: BrowserTab, part: Str) {
  text = tab.value("Ticket text")
  before = text.cut_text(part).0
  tab.press_in("Ticket text", "ctrl+home")
  for _ in 0..before.count("\n") { tab.press("down") }
  for _ in 0..(before.cut_last('\n').1 else before).char_count() { tab.press("right") }
  for _ in 0..part.char_count() { tab.press("shift+right") }
}

// Types over a part of the ticket's text, a key at a time.
pub fn retype(tab: BrowserTab, part: Str, keys: Str) {
  select_in_box(tab, part)
  if keys.is_empty() { tab.press("backspace") }
  for key in keys.chars {
    tab.press(if key == ' ' { "space" } else { "{key}" })
  }
}

// Deletes this part of the ticket's text and all that follows it, in one step.
pub fn delete_from(tab: BrowserTab, part: Str) {
  select_in_box(tab, part)
  tab.press("shift+ctrl+end")
  tab.press("backspace")
}

pub fn empty_box(tab: BrowserTab) { tab.type("Ticket text", "") }

pub fn hold_backspace(tab: BrowserTab) {
  tab.press_in("Ticket text", "ctrl+a")
  tab.press("right")
  for _ in 0..tab.value("Ticket text").char_count() { tab.press("backspace") }
}

pub fn headline(tab: BrowserTab) -> Text { tab.texts(css("#verdict h2")).join("") }

pub fn findings(tab: BrowserTab) -> List<Text> { tab.texts(css(".findings li")) }

// The ratio, its limit and the allowance.
pub fn figures(tab: BrowserTab) -> List<Text> { tab.texts(css("#verdict dd")) }

// The wording of the questions, and the lines that they quote.
pub fn asked(tab: BrowserTab) -> List<Text> { tab.texts(css(".asked")) }

pub fn quoted(tab: BrowserTab) -> List<Text> { tab.texts(css(".row-question code")) }

fn has_no_verdict(tab: BrowserTab) -> Bool {
  headline(tab) == "Can’t pass yet" and figures(tab)[2] == "–"
}

// The load has no pass or allowance, and one question is open.
pub fn is_held(tab: BrowserTab) -> Bool { has_no_verdict(tab) and tab.count(css(".open")) == 1 }

pub fn is_held_at(tab: BrowserTab, ratio: Str) -> Bool {
  is_held(tab) and figures(tab)[0] == ratio and figures(tab)[1] == "0.450"
}

// The page asks "same truck or another?".
pub fn asks_whose(tab: BrowserTab) -> Bool {
  has_no_verdict(tab) and tab.is_visible("Another truck")
}

pub fn asks_only_whose(tab: BrowserTab) -> Bool {
  asks_whose(tab)
    and findings(tab) == ["Say whether this is a truck that’s already in the log, or another."]
}

pub fn number_of(tab: BrowserTab, selector: Str, attribute: Str) -> F64 {
  tab.attribute(css(selector), attribute)?.to_float() else panic("that should be a number")
}

// Ticket A has had 30 gal added.
pub fn is_over_by_six(tab: BrowserTab) -> Bool {
  headline(tab) == "Outside limits" and figures(tab) == ["0.459", "0.450", "6 gal"]
}
