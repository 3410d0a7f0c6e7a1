import ./sample_tickets { unsettled_ticket, with_other_weights }

test "replacing a ticket starts another" {
  expect is_another_ticket("No. 1\nColumns\nSAND 100", "No. 2\nColumns\nSAND 101")
}

test "correcting, adding, removing, joining or splitting lines doesn't" {
  after = each("a 1\nb 5\nc 3", "a 1\nb 2\nc 3\nd 4\ne 5", "c 3", "a 1b 2\nc 3", "a\n1\nb 2\nc 3")
  expect not is_another_ticket("a 1\nb 2\nc 3", after)
}

expect not is_another_ticket("Ticket 1   Truck 7", "Ticket    Truck 7")

test "a figure that every truck's ticket shares isn't taken for its number" {
  top = each(
    "BATCH TICKET   Plant 103",
    "Ticket 01/08/2027",
    "Ticket 2027-01-08",
    "Ticket 8 Jan 2027",
    "Batch ticket   Mix 4000",
    "Batch ticket\n1200 Quarry Road",
  )
  before = unsettled_ticket.replace("Ticket 1042   Truck 7", top)
  expect is_another_ticket(before, with_other_weights(before, [true; 5]))
}
