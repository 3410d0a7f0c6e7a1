import json
import test_tabs { BrowserTab }
import ./page_helpers { empty_box, figures, hold_backspace, retype, select_in_box }
import ./pour_helpers { entries, entries_in_file, offers, open_pour, sand_field }
import ./sample_tickets { ticket_a, ticket_c }

with test_tabs

fn delete_lower_half(tab: BrowserTab) {
  select_in_box(tab, "FLY ASH")
  tab.press("shift+ctrl+end")
  tab.press("backspace")
}

const wet = "1042 | Outside limits | 0.477 | 0.450 | 0 gal | over by 20 gal"

test "a ticket that's erased in steps is logged with its correction" {
  set_time_limit(120s)
  tab = open_pour()
  tab.paste("Ticket text", ticket_a.replace("6.0% ", "4.55%"))
  retype(tab, "4.55", "9")
  expect entries(tab) == [wet]

  if each(false, true) {
    hold_backspace(tab)
  } else {
    delete_lower_half(tab)
    empty_box(tab)
  }

  tab.paste("Ticket text", ticket_c)
  expect entries(tab)[0] == wet and offers(tab) == ["Use 9% from 1042"]
  expect entries_in_file(tab)[0] == wet
  tab.reload()
  expect entries(tab)[0] == wet
  tab.click("Open 1042")
  expect tab.value("Ticket text") == ticket_a.replace("6.0% ", "9%")
  expect figures(tab) == ["0.477", "0.450", "20 gal"]
}

test "“Next truck” logs the whole of a half-erased ticket, with the moisture that she typed" {
  set_time_limit(120s)
  tab = open_pour()
  tab.paste("Ticket text", "{ticket_c}\nWater added on site: 30 gal")
  tab.type(sand_field, "6")
  delete_lower_half(tab)
  tab.click("Next truck")
  expect entries(tab) == ["1044 | Outside limits | 0.459 | 0.450 | 30 gal | over by 6 gal"]
}

test "backspacing over the last figure is a correction once she has gone on to something else" {
  set_time_limit(120s)
  tab = open_pour()
  tab.paste("Ticket text", "{ticket_a}\nWater added on site (gal): 300")
  tab.press("backspace")
  tab.click(each("Rejected", "Add 1 gal on site"))
  corrected = entries(tab)
  hold_backspace(tab)
  expect entries(tab) == corrected and corrected[0].contains("| 0.4")
}

test "a box that an earlier release saved as it was emptied keeps its ticket's correction" {
  tab = open_pour()
  texts: List<Text> = ["{ticket_a}\nXYZ 50 gal", ticket_a]
  load = `"number":1,"load":{"erased":` + json.encode(texts) + "}"
  tab.store(:local, "answers", `{"project":{"settings":[["max_ratio","0.45"]]},` + load + "}")
  expect entries(tab) == ["1042 | Within limits | 0.417 | 0.450 | 0 gal | 24 gal left"]
}
