// A moisture that's taken from another truck is only ever used as the kind that it was.
import test_tabs { BrowserTab }
import ./page_helpers { figures, findings, headline, paste_over }
import ./pour_helpers { entries, offers, open_pour, remarks, sand_field }
import ./sample_tickets { ticket_a, ticket_c }

with test_tabs

const total = "Yes, it’s total moisture"
const free = "No, it’s free (surface) moisture"

const free_a = ticket_a
  .replace("Total moisture   Absorption", "Free moisture")
  .replace("6.0%             1.5%", "4.4%")
  .replace(" 0.5%             1.5%", "-1.0%")

const unnamed_c = ticket_c.replace("Total moisture", "Moisture      ")

fn open_after(first: Str, answer: Str, offer: Str) -> BrowserTab {
  tab = open_pour()
  tab.paste("Ticket text", first)
  paste_over(tab, unnamed_c)
  tab.click(answer)
  tab.click(offer)
  tab
}

fn lacks_sand_moisture(tab: BrowserTab, field: Str) -> Bool {
  headline(tab) == "Can’t pass yet"
    and findings(tab) == ["The moisture figures for SAND are incomplete."]
    and tab.value(field) == ""
    and remarks(tab) == ["", ""]
}

test "a free moisture that she took isn't used as a total one, and she can type that" {
  tab = open_after(free_a, free, "Use 4.4% from 1042")
  tab.click(total)
  if each(false, true) { tab.reload() }
  expect lacks_sand_moisture(tab, sand_field) and offers(tab) == []
  tab.type(sand_field, "6")
  expect figures(tab) == ["0.417", "0.450", "24 gal"]

  // What she types is whichever kind she says.
  tab.click(free)
  expect figures(tab) == ["0.494", "0.450", "32 gal"]
}

test "nor is a total one used as free, until the row's is total again" {
  tab = open_after(ticket_a, total, "Use 6% from 1042")
  tab.click(free)
  expect lacks_sand_moisture(tab, "Free moisture of SAND")
  tab.click(total)
  expect figures(tab)[2] == "24 gal" and remarks(tab) == ["", "SAND moisture from 1042."]
}

test "a truck with the row's new kind is offered in its place, and the first figure isn't offered on" {
  tab = open_pour()
  for text in [ticket_a.replace("1042", "1041"), free_a, unnamed_c] { paste_over(tab, text) }
  tab.click(free)
  tab.click("Use 4.4% from 1042")
  tab.click(total)
  expect offers(tab) == ["Use 6% from 1041"]
  paste_over(tab, ticket_c.replace("1044", "1045"))
  expect offers(tab) == ["Use 6% from 1041"]
}

// Leaves what's saved as it was before the kinds were.
fn forget_kinds(tab: BrowserTab) {
  for slot in ["answers", "log"] {
    saved = tab.stored(:local, slot) else panic("it should be saved")
    tab.store(:local, slot, saved.replace("moisture_bases", "unknown"))
  }

  tab.reload()
}

test "a figure that an earlier release saved keeps its verdict, and its kind from then on" {
  tab = open_after(ticket_a, total, "Use 6% from 1042")
  if each(false, true) { tab.click("Next truck") }
  if each(false, true) { tab.click("Remove 1042") }
  forget_kinds(tab)
  expect entries(tab).last()?.ends_with("24 gal left") == true
  expect remarks(tab).last() == "SAND moisture from 1042."
  tab.click("Open 1044")
  tab.click(free)
  expect headline(tab) == "Can’t pass yet"
}

test "one that it was using as the other kind is missing" {
  tab = open_after(free_a, free, "Use 4.4% from 1042")
  tab.click(total)
  forget_kinds(tab)
  expect lacks_sand_moisture(tab, sand_field)
}
