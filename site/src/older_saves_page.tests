// Opens what earlier releases saved.
import json
import test_tabs { open_tab }
import ./page_helpers { is_over_by_six, paste_over }
import ./pour_helpers { entries, offers, open_pour, remarks, three_trucks }
import ./sample_tickets { plain_ticket, ticket_a, ticket_b, ticket_c, ticket_d }

with test_tabs

test "answers that the first release saved still open" {
  tab = open_tab("/")
  ticket_json = plain_ticket.replace("\n", "\\n")
  project =
    `"settings":[["max_ratio","0.45"],["cement_tolerance","2"]],"labels":{"fa":"supplement"}`
  load = `"in_drum":"","on_site":"30","has_confirmed_columns":false,"choices":{},"moistures":{}`
  tab.store(
    :local,
    "answers",
    "\{\"project\":\{{project}},\"load\":\{\"ticket\":\"{ticket_json}\",{load}}}",
  )
  tab.reload()
  expect is_over_by_six(tab)
}

test "a truck that was saved before there was a log is its first entry" {
  tab = open_tab("/")
  load = "\"ticket\":\"{ticket_a.replace("\n", "\\n")}\",\"on_site\":\"20\""
  tab.store(
    :local,
    "answers",
    `{"project":{"settings":[["max_ratio","0.45"]]},"load":{` + load + "}}",
  )
  tab.reload()
  expect entries(tab) == three_trucks[..1]
  paste_over(tab, ticket_b)
  expect entries(tab) == three_trucks[..2]
}

test "a log that was saved before there were offers has its typed moistures to offer" {
  tab = open_pour()
  text = ticket_c.replace("\n", "\\n")
  load = `"ticket":"` + text + `","moistures":{"0 SAND 13,700 lb 13,780 lb 1.5%":"5.5"}`
  tab.store(:local, "log", `{"trucks":[[1,{"project":{},"load":{` + load + `}}]],"last_number":1}`)
  paste_over(tab, ticket_d)
  expect offers(tab) == ["Use 5.5% from 1044", "Use 0.5% from 1044"] and remarks(tab) == ["", ""]
}

test "a box that an earlier release saved as it was emptied keeps its ticket's correction" {
  tab = open_pour()
  texts: List<Text> = ["{ticket_a}\nXYZ 50 gal", ticket_a]
  load = `"number":1,"load":{"erased":` + json.encode(texts) + "}"
  tab.store(:local, "answers", `{"project":{"settings":[["max_ratio","0.45"]]},` + load + "}")
  expect entries(tab) == ["1042 | Within limits | 0.417 | 0.450 | 0 gal | 24 gal left"]
}
