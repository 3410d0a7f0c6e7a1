// Reads the number that's printed on a ticket. The plain number names a truck, and can show that
// two texts are one truck's. The first digits are found on more tickets, but may be a date's or a
// mix's, so they can only show that two texts aren't.

// The word straight after "Ticket" or "Ticket No.", if it has three digits and isn't a date. Any
// other figure on that line could be the same for every truck.
pub fn plain(text: Str) -> Text? {
  for line in text.lower_ascii().lines() {
    rest = after_ticket(line) else continue
    terms = rest.replace("#", " ").replace(":", " ").replace("no.", " ").words().list()
    number = terms.first_where(term => term is not "no" | "num" | "number" | "id") else continue
    is_plain = number.bytes.all(byte => byte is '0'..='9' | 'a'..='z')
    if is_plain and number.bytes.count(byte => byte.is_digit()) >= 3 { return Text(number) }
  }

  none
}

// The plain number, with its letters as they're printed.
pub fn as_printed(text: Str) -> Text? {
  number = try plain(text)
  from = try text.lower_ascii().find_bytes(number)
  text[from..from + number.size]
}

const digits = ascii_set("0123456789")

// The first digits that follow the word "ticket" on its line.
pub fn first_digits(text: Str) -> Text? {
  for line in text.lower_ascii().lines() {
    rest = after_ticket(line) else continue
    from = rest.find_in(digits) else continue
    return rest[from..rest.skip(from, digits)]
  }

  none
}

fn after_ticket(line: Str) -> Str? { line.cut_text("ticket").1 }

expect plain("Ticket No. RB1042") == "rb1042" and as_printed("Ticket No. RB1042") == "RB1042"
expect plain("Ticket A-1042") is none and first_digits("Ticket A-1042") == "1042"
