// Keeps the texts that a ticket had as it was erased. Deleting can be a correction too, so the
// deletions are grouped into runs, and the text is kept as each run begins.
import ./likeness { has_same_number, has_same_text }
import ./ticket
import ./words

// What a deletion took out of a ticket: whole lines, or less.
pub type Cut = keys | lines

// If the latest edits have only erased some of the ticket or left it with no rows, `texts` has its
// text before each run of them, and `last_cut` is none unless the last run may still go on.
pub type Erasing { pub readonly texts: List<Text>, pub readonly last_cut: Cut? }

pub fn Erasing.new(take texts: List<Text> = [], last_cut: Cut? = none) -> Erasing {
  Erasing { texts, last_cut }
}

pub fn Erasing.has_begun(self) -> Bool { not @texts.is_empty() }

// The ticket as it was before any of it was erased.
pub fn Erasing.original(self) -> Text? { @texts.first() }

pub fn Erasing.last_with_rows(self) -> Text? { @texts.last_where(text => ticket.has_rows(text)) }

pub fn Erasing.had_rows(self) -> Bool { @texts.any(text => ticket.has_rows(text)) }

pub fn Erasing.had_text(self, text: Str) -> Bool { @texts.any(own => has_same_text(own, text)) }

// Whether the box has lost every row of the ticket.
pub fn Erasing.has_wiped(self, box: Str) -> Bool {
  @has_begun() and not ticket.has_rows(box) and @had_rows()
}

// The box's text and the earlier ones, of those that have rows.
pub fn Erasing.latest_first(self, box: Text) -> List<Text> {
  ([box] + @texts.reversed()).filter(text => ticket.has_rows(text))
}

// The earlier text that this is a copy of, or else that has its plain number. A number that was
// typed over the ticket isn't its own.
pub fn Erasing.copy_of(self, text: Str) -> Text? {
  @texts.last_where(own => has_same_text(own, text)) else @texts.first_where(
    own => has_same_number(own, text) and (own == @texts[0] or ticket.has_rows(own))
  )
}

// What she has just cut out may come back, and so may the ends that she erased first. Any other of
// the earlier texts would take back a correction, which is in the ticket as it's `logged`.
pub fn Erasing.may_come_back(self, text: Str, logged: Str) -> Bool {
  at = @texts.find_last_where(own => has_same_text(own, text)) else return false
  at == @texts.size - 1 or @texts[at].contains(logged)
}

// The next deletion begins a run of its own.
pub fn Erasing.end_run(edit self) { @last_cut = none }

// No earlier text can come back now.
pub fn Erasing.forget(edit self) { self = Erasing() }

// Typing over a part of one line is a correction, even if it leaves the line shorter.
pub fn is_step(before: Str, after: Str) -> Bool {
  after.is_blank()
    or (after.size < before.size
      and (cut_from(before, after) is not none or after.count("\n") < before.count("\n")))
}

// What an edit took out of a text, if that was in one piece and it did nothing else.
fn cut_from(before: Str, after: Str) -> Text? {
  if after.size > before.size { return none }
  var from = 0
  while from < after.size and before[from] == after[from] { from += 1 }
  to = from + before.size - after.size
  if before.bytes[to..] == after.bytes[from..] { before.bytes[from..to].utf8_lossy() } else { none }
}

// Notes an edit that's about to put `typed` in place of the box's text.
pub fn Erasing.record(edit self, box: Str, typed: Str) {
  (before, after) = (words.squeezed(box), words.squeezed(typed))
  if before == after { return }
  if ticket.has_rows(typed) and not is_step(box, typed) { return @forget() }

  if not before.is_empty() and not @is_same_run(before, after) {
    // Of the later texts that have no rows, only the last could be pasted back.
    if @texts.size > 1 and not ticket.has_rows(@texts[@texts.size - 1]) { _ = @texts.pop() }
    @texts.push(box)
  }

  @last_cut = if cut_from(before, after) is none { none } else { kind_of_cut(box, typed) }
}

// A run goes on from one place in the text. It doesn't take in a step that removes half of what's
// left, or keystrokes that follow a whole line. Both texts are squeezed, since a run may leave
// blank lines behind.
fn Erasing.is_same_run(self, before: Str, after: Str) -> Bool {
  last = @last_cut else return false
  start = words.squeezed(@texts.last() else "")
  step = cut_from(before, after) else return false

  // Lines often end alike, so losing the last could look like a cut from the line above.
  is_same_place = if before.starts_with(after) {
    start.starts_with(before)
  } else {
    cut_from(start, after) is not none
  }

  is_same_place and step.size < after.size and not (last == :lines and step.char_count() == 1)
}

// A line's last word isn't the line, since some keys delete a word at a time.
fn kind_of_cut(before: Str, after: Str) -> Cut {
  has_lost_line = filled_lines(after) < filled_lines(before)
  has_lost_words = after.words().list().size + 1 < before.words().list().size
  if has_lost_line and has_lost_words { :lines } else { :keys }
}

fn filled_lines(text: Str) -> Int { text.lines().count(line => not line.is_blank()) }

expect cut_from("300 gal", "30 gal") == "0" and cut_from("é1è2", "é2") == "1è"
expect cut_from("4.55", "9") is none and cut_from("a b c", "b") is none
