// Opens what earlier releases saved.
import json
import test_tabs { BrowserTab, open_tab }
import ./page_helpers { asked, asks_only_whose, is_over_by_six, paste_over }
import ./pour_helpers {
  decisions, entries, expect_c_logged_with_taken_moisture, offers, open_pour, remarks,
  reprint_with_22_gal, three_trucks,
}
import ./sample_tickets { plain_ticket, reprint, ticket_a, ticket_b, ticket_c, ticket_d }

with test_tabs

test "answers that the first release saved still open" {
  tab = open_tab("/")
  ticket_json = plain_ticket.replace("\n", "\\n")
  project =
    `"settings":[["max_ratio","0.45"],["cement_tolerance","2"]],"labels":{"fa":"supplement"}`
  load = `"in_drum":"","on_site":"30","has_confirmed_columns":false,"choices":{},"moistures":{}`
  tab.store(
    :local,
    "answers",
    "\{\"project\":\{{project}},\"load\":\{\"ticket\":\"{ticket_json}\",{load}}}",
  )
  tab.reload()
  expect is_over_by_six(tab)
}

test "a truck that was saved before there was a log is its first entry" {
  tab = open_tab("/")
  load = "\"ticket\":\"{ticket_a.replace("\n", "\\n")}\",\"on_site\":\"20\""
  tab.store(
    :local,
    "answers",
    `{"project":{"settings":[["max_ratio","0.45"]]},"load":{` + load + "}}",
  )
  tab.reload()
  expect entries(tab) == three_trucks[..1]
  paste_over(tab, ticket_b)
  expect entries(tab) == three_trucks[..2]
}

test "a log that was saved before there were offers has its typed moistures to offer" {
  tab = open_pour()
  text = ticket_c.replace("\n", "\\n")
  load = `"ticket":"` + text + `","moistures":{"0 SAND 13,700 lb 13,780 lb 1.5%":"5.5"}`
  tab.store(:local, "log", `{"trucks":[[1,{"project":{},"load":{` + load + `}}]],"last_number":1}`)
  paste_over(tab, ticket_d)
  expect offers(tab) == ["Use 5.5% from 1044", "Use 0.5% from 1044"] and remarks(tab) == ["", ""]
}

test "a box that an earlier release saved as it was emptied keeps its ticket's correction" {
  tab = open_pour()
  texts: List<Text> = ["{ticket_a}\nXYZ 50 gal", ticket_a]
  load = `"number":1,"load":{"erased":` + json.encode(texts) + "}"
  tab.store(:local, "answers", `{"project":{"settings":[["max_ratio","0.45"]]},` + load + "}")
  expect entries(tab) == ["1042 | Within limits | 0.417 | 0.450 | 0 gal | 24 gal left"]
}

// The loads below are written as the release of 2027-01-09 saved them, less their empty fields.
fn open_saved(first: Text, second: Text) -> BrowserTab {
  tab = open_pour()
  project = `"project":{"settings":[["max_ratio","0.45"]]}`
  tab.store(
    :local,
    "log",
    `{"trucks":[[1,{` + project + `,"load":` + first + `}]],"last_number":1}`,
  )
  tab.store(:local, "answers", "\{" + project + `,"load":` + second + `,"number":2}`)
  tab.reload()
  tab
}

const accepted_a =
  json.fill(`{"ticket":?,"on_site":"20","decision":"accepted","note":"slump 4"}`, ticket_a)

test "a saved question about a reprint can still be answered" {
  load = json.fill(
    `{"ticket":?,"on_site":"2","may_be_logged":true,"may_correct":1,"note":"reprint"}`,
    reprint,
  )
  tab = open_saved(accepted_a, load)
  expect asks_only_whose(tab) and asked(tab)[0].starts_with("This was pasted while 1042 was open")
  tab.click("Same truck as load 1")
  expect entries(tab) == [reprint_with_22_gal] and decisions(tab) == ["Accepted"]
  expect tab.value("Note") == "slump 4\nreprint"
}

test "a ticket that was saved beside the last is still told from it" {
  load = json.fill(
    `{"ticket":?,"may_be_logged":true,"may_correct":1,"pasted":?}`,
    "{ticket_a}\n{ticket_b}",
    "\n{ticket_b}",
  )
  tab = open_saved(accepted_a, load)
  paste_over(tab, ticket_b)
  tab.click("Another truck")
  expect entries(tab) == three_trucks[..2]
}

test "an erased ticket is logged with the moisture that was saved as taken" {
  load = `{"ticket":"","erased":[`
    + json.quote(ticket_c)
    + `,"T"],"last_cut":"keys",`
    + `"moistures":{"0 SAND 13,700 lb 13,780 lb 1.5%":"6"},`
    + `"moisture_sources":{"0 SAND 13,700 lb 13,780 lb 1.5%":"1042"},`
    + `"moisture_bases":{"0 SAND 13,700 lb 13,780 lb 1.5%":"total"}}`
  tab = open_saved(json.fill(`{"ticket":?}`, ticket_a), load)
  tab.paste("Ticket text", ticket_b)
  expect_c_logged_with_taken_moisture(tab)
}
