// Keeps the texts that a ticket had as it was erased. Deleting can be a correction too, so the
// deletions are grouped into runs, and the text is kept as each run begins.
import ./answers { Cut, Load }
import ./ticket
import ./words

// Typing over a part of one line is a correction, even if it leaves the line shorter.
pub fn is_step(before: Str, after: Str) -> Bool {
  after.is_blank()
    or (after.size < before.size
      and (cut_from(before, after) is not none or after.count("\n") < before.count("\n")))
}

// What an edit took out of a text, if that was in one piece and it did nothing else.
pub fn cut_from(before: Str, after: Str) -> Text? {
  if after.size > before.size { return none }
  var from = 0
  while from < after.size and before[from] == after[from] { from += 1 }
  to = from + before.size - after.size
  if before.bytes[to..] == after.bytes[from..] { before.bytes[from..to].utf8_lossy() } else { none }
}

// Notes an edit that's about to be made to the load's ticket.
pub fn record(edit load: Load, typed: Str) {
  claim identical(load, Load { ..old load, erased: load.erased, last_cut: load.last_cut })

  (before, after) = (words.squeezed(load.ticket), words.squeezed(typed))
  if before == after { return }
  if ticket.has_rows(typed) and not is_step(load.ticket, typed) {
    load.erased.clear()
    load.last_cut = none
    return
  }

  if not before.is_empty() and not is_same_run(load, before, after) {
    // Of the later texts that have no rows, only the last could be pasted back.
    if load.erased.size > 1 and not ticket.has_rows(load.erased[load.erased.size - 1]) {
      _ = load.erased.pop()
    }

    load.erased.push(load.ticket)
  }

  load.last_cut = if cut_from(before, after) is none {
    none
  } else {
    kind_of_cut(load.ticket, typed)
  }
}

// A run goes on from one place in the text. It doesn't take in a step that removes half of what's
// left, or keystrokes that follow a whole line. Both texts are squeezed, since a run may leave
// blank lines behind.
fn is_same_run(load: Load, before: Str, after: Str) -> Bool {
  last = load.last_cut else return false
  start = words.squeezed(load.erased.last() else "")
  step = cut_from(before, after) else return false

  // Lines often end alike, so losing the last could look like a cut from the line above.
  is_same_place = if before.starts_with(after) {
    start.starts_with(before)
  } else {
    cut_from(start, after) is not none
  }

  is_same_place and step.size < after.size and not (last == :lines and step.char_count() == 1)
}

// A line's last word isn't the line, since some keys delete a word at a time.
fn kind_of_cut(before: Str, after: Str) -> Cut {
  has_lost_line = filled_lines(after) < filled_lines(before)
  has_lost_words = after.words().list().size + 1 < before.words().list().size
  if has_lost_line and has_lost_words { :lines } else { :keys }
}

fn filled_lines(text: Str) -> Int { text.lines().count(line => not line.is_blank()) }

expect cut_from("300 gal", "30 gal") == "0" and cut_from("é1è2", "é2") == "1è"
expect cut_from("4.55", "9") is none and cut_from("a b c", "b") is none
