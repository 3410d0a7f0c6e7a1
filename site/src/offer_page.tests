import test_tabs { BrowserTab, css, open_tab }
import ./page_helpers {
  empty_box, figures, findings, headline, paste_correction, paste_over, select_in_box,
}
import ./pour_helpers { entries, offers, open_pour, remarks, remarks_in_file, sand_field }
import ./sample_tickets { numbered, ticket_a, ticket_c, ticket_d }

with test_tabs

fn open_after(texts: [Text]) -> BrowserTab {
  tab = open_pour()
  for text in texts { paste_over(tab, text) }
  tab
}

fn open_borrowed() -> BrowserTab {
  tab = open_after([ticket_a, ticket_c])
  tab.click("Use 6% from 1042")
  tab
}

const from_a = "SAND moisture from 1042."

fn within(number: Int) -> Text {
  "{number} | Within limits | 0.417 | 0.450 | 0 gal | 24 gal left"
}

fn waiting(number: Int) -> Text { "{number} | Can’t pass yet | – | 0.450 | 0 gal | –" }

test "nothing is taken until she presses the button, and then the figure survives a reload" {
  tab = open_after([ticket_a, ticket_c])
  if each(false, true) { tab.reload() }
  expect headline(tab) == "Can’t pass yet" and figures(tab)[2] == "–"
  expect tab.value(sand_field) == "" and offers(tab) == ["Use 6% from 1042"]

  tab.click("Use 6% from 1042")
  if each(false, true) { tab.reload() }
  expect tab.value(sand_field) == "6" and offers(tab) == []
  expect headline(tab) == "Within limits" and figures(tab) == ["0.417", "0.450", "24 gal"]
  expect entries(tab) == [within(1042), within(1044)] and remarks(tab) == ["", from_a]
  expect remarks_in_file(tab) == ["", from_a]
}

test "she can change the figure, and the next truck is offered hers" {
  tab = open_borrowed()
  tab.type(sand_field, "7")
  expect figures(tab) == ["0.437", "0.450", "9 gal"] and entries(tab)[0] == within(1042)
  expect remarks(tab) == ["", ""] and remarks_in_file(tab) == ["", ""]
  paste_over(tab, ticket_d)
  expect offers(tab) == ["Use 7% from 1044", "Use 0.5% from 1044"]
}

test "erasing it brings the question and the button back" {
  tab = open_borrowed()
  tab.type(sand_field, "")
  expect entries(tab) == [within(1042), waiting(1044)] and offers(tab) == ["Use 6% from 1042"]
  expect remarks(tab) == ["", ""]
  tab.type(sand_field, "6")
  expect remarks(tab) == ["", ""]
}

test "a figure that was taken is offered on, as that truck's own" {
  tab = open_borrowed()
  paste_over(tab, ticket_c.replace("1044", "1046"))
  expect tab.value(sand_field) == "" and offers(tab) == ["Use 6% from 1044"]
  expect remarks(tab) == ["", from_a, ""]
}

test "each row has its own button, and the trucks between are left as they were" {
  tab = open_after([ticket_a, ticket_c, ticket_d])
  both: List<Text> = ["Use 6% from 1042", "Use 0.5% from 1044"]
  expect offers(tab) == both
  first = each(0, 1)
  tab.click(both[first])
  expect headline(tab) == "Can’t pass yet" and offers(tab) == [both[1 - first]]
  tab.click(both[1 - first])
  expect entries(tab) == [within(1042), waiting(1044), within(1045)]
  expect remarks(tab) == ["", "", "{from_a} STONE moisture from 1044."]
}

test "correcting or removing the earlier truck leaves the figure alone" {
  tab = open_borrowed()
  tab.click("Open 1042")
  paste_correction(tab, ticket_a.replace("6.0%", "7.0%"))
  expect figures(tab) == ["0.437", "0.450", "9 gal"] and entries(tab)[1] == within(1044)
  expect remarks(tab) == ["", from_a]
  tab.click("Remove 1042")
  expect entries(tab) == [within(1044)] and remarks(tab) == [from_a]
  tab.click("Open 1044")
  expect tab.value(sand_field) == "6" and figures(tab) == ["0.417", "0.450", "24 gal"]
  expect remarks(tab) == [from_a]
}

test "until it's pressed, the button follows the log, even in another tab" {
  tab = open_after([ticket_a, numbered(1043), ticket_c])
  other = open_tab("/")
  expect offers(other) == ["Use 6% from 1043"]
  tab.click("Open 1043")
  paste_correction(tab, numbered(1043).replace("6.0%", "5.5%"), load: 2)
  tab.click("Open 1044")
  expect offers(other) == ["Use 5.5% from 1043"]
  other.click("Remove 1043")
  expect offers(tab) == ["Use 6% from 1042"]
  tab.click("Use 6% from 1042")
  expect offers(other) == [] and entries(other) == [within(1042), within(1044)]
}

test "dryness is asked about again, though the earlier truck's was confirmed" {
  tab = open_after([ticket_a.replace("6.0%", "0.0%")])
  tab.click("These figures are right for this truck, line 5")
  paste_over(tab, ticket_c)
  tab.click("Use 0% from 1042")
  expect headline(tab) == "Can’t pass yet"
  expect findings(tab) == ["The aggregate on line 5 is unusually dry. Confirm its figures."]
  tab.click("These figures are right for this truck, line 5")
  expect figures(tab) == ["0.285", "0.450", "119 gal"]
  expect remarks(tab)[1] == "Dryness confirmed. {from_a}"
}

fn asks_without_offer(tab: BrowserTab) -> Bool {
  tab.count(css(".question.open .moisture input")) == 1 and offers(tab) == []
}

test "an example offers nothing, and is offered nothing" {
  tab = open_pour()
  tab.click("Wet sand")
  paste_over(tab, ticket_c)
  expect asks_without_offer(tab)

  for text in [ticket_a, numbered(1043)] { paste_over(tab, text) }
  tab.click("Wet sand")
  tab.type("Ticket text", tab.value("Ticket text").replace("5.8%", "    "))
  expect tab.is_visible("Made-up example") and asks_without_offer(tab)
}

test "nor does an earlier pour, or a truck that came later" {
  tab = open_after([ticket_a])
  tab.click("New pour")
  paste_over(tab, ticket_c)
  expect asks_without_offer(tab)

  paste_over(tab, ticket_a)
  tab.click("Open 1044")
  expect asks_without_offer(tab)
}

test "the label has to be the same, but for its capitals" {
  tab = open_after([ticket_a, ticket_c.replace("SAND        ", "FINE AGGREGATE  ")])
  expect asks_without_offer(tab)
  paste_over(tab, ticket_c.replace("SAND", "Sand"))
  expect offers(tab) == ["Use 6% from 1042"]
}

test "a ticket that doesn't say which moisture it gives has a button once she says it's that kind" {
  tab = open_after([ticket_a, ticket_c.replace("Total moisture", "Moisture      ")])
  expect asks_without_offer(tab)
  tab.click("No, it’s free (surface) moisture")
  expect asks_without_offer(tab)
  tab.click("Yes, it’s total moisture")
  expect offers(tab) == ["Use 6% from 1042"]
}

test "the remark is only there while the figure is used" {
  tab = open_borrowed()
  reading = "Reading of “SAND 13,700 lb 13,780 lb 1.5%”"
  tab.click(css(".readings summary"))
  tab.type(reading, each("Not counted", "Fiber or dry additive"))
  expect not remarks(tab)[1].contains("moisture")
  tab.type(reading, "Sand")
  expect remarks(tab) == ["", from_a]

  paste_correction(tab, each(numbered(1044), ticket_c.replace("13,780", "13,790")), load: 2)
  expect remarks(tab) == ["", ""]
  paste_correction(tab, ticket_c, load: 2)
  expect tab.value(sand_field) == "6" and remarks(tab) == ["", from_a]
}

test "it outlasts an emptied box, another row's correction, and a new name for the earlier truck" {
  set_time_limit(120s)
  tab = open_borrowed()
  empty_box(tab)
  expect remarks(tab) == ["", from_a]
  tab.paste("Ticket text", "{ticket_c.replace("250 gal", "251 gal")}\nDriver: Sam\nSlump: 4 in")
  tab.click("Same truck as load 2")
  expect remarks(tab) == ["", from_a]
  tab.click("Open 1042")
  select_in_box(tab, "1042")
  tab.press("right")
  tab.press("5")
  expect entries(tab)[0] == within(10425) and remarks(tab) == ["", from_a]
}

test "a spreadsheet can't run a remark that begins with a row's label" {
  tab = open_after([ticket_a, ticket_c].map(text => text.replace("SAND ", "@SAND")))
  tab.click("Use 6% from 1042")
  expect remarks_in_file(tab) == ["", "'@{from_a}"]
}

// Leaves C in the log, and has the page ask whether a reprint of it is the same truck.
fn paste_reprint_of_c(tab: BrowserTab) {
  tab.click("Next truck")
  tab.paste("Ticket text", ticket_c.replace("Truck 7", "Truck 8"))
}

test "a figure that she takes while the page asks goes to the same truck, with its remark" {
  tab = open_after([ticket_a, ticket_c])
  paste_reprint_of_c(tab)
  tab.click("Use 6% from 1042")
  tab.click("Same truck as load 2")
  expect entries(tab) == [within(1042), within(1044)] and remarks(tab) == ["", from_a]
}

test "one that she types then ends the remark, and the truck's own figure keeps it" {
  tab = open_borrowed()
  paste_reprint_of_c(tab)
  is_typed = each(false, true)
  if is_typed { tab.type(sand_field, "7") } else { tab.click("Use 6% from 1044") }
  tab.click("Same truck as load 2")
  expect (tab.value(sand_field), remarks(tab)[1])
    == if is_typed { ("7", "") } else { ("6", from_a) }
}

test "on a phone the button is large, beside its field and holds still, and it isn't printed" {
  set_time_limit(120s)
  tab = open_after([ticket_a, ticket_d])
  tab.resize(each(320, 390), 800)
  (field, button) = (tab.bounding_box(sand_field), tab.bounding_box("Use 6% from 1042"))
  expect button.height >= 44.0 and button.width >= 44.0 and button.x > field.x + field.width
  expect not tab.overflows_horizontally(css("html"))

  height = tab.bounding_box(css(".questions")).height
  tab.click("Use 6% from 1042")
  expect tab.bounding_box(css(".questions")).height == height and not tab.is_focused(sand_field)
  expect tab.is_visible("Use 0.5% from 1042")
  tab.set_printing(true)
  expect not tab.is_visible("Use 0.5% from 1042") and tab.is_visible(sand_field)
}

test "a long ticket number in a remark doesn't push the printed log off the paper" {
  set_time_limit(120s)
  tab = open_after([ticket_a.replace("1042", "RB20270109001042"), ticket_c])
  tab.click("Use 6% from RB20270109001042")
  tab.resize(740, 300)
  tab.set_printing(true)
  expect remarks(tab)[1] == "SAND moisture from RB20270109001042."
  (panel, log) = (tab.bounding_box(css("#log")), tab.bounding_box(css("#log table")))
  expect log.x + log.width <= panel.x + panel.width
}
