// Changes a truck's ticket, and drops her answers about the lines that may no longer be its own.
import ./answers { Load }
import ./erasing
import ./likeness { lines_only_in }
import ./lines
import ./ticket { Entry }

// The next truck can also come in by steps, each of which looks like a correction. So when several
// lines come or go at once, she's asked again about any that may now be another truck's.
pub fn apply(edit load: Load, typed: Str) {
  claim load.ticket == typed

  // Forgetting her water would add to the allowance.
  claim load.in_drum == old load.in_drum and load.on_site == old load.on_site

  // It brings in no moisture.
  claim load.moistures.size <= old load.moistures.size
  claim every key, filled in load.moistures { old load.moistures.get(key) == filled }

  // Emptying the box forgets nothing at all.
  claim if typed.is_blank() {
    identical(load, Load { ..old load, ticket: load.ticket, erasing: load.erasing })
  }

  last_rows: Text? = if load.erasing.has_wiped(load.ticket) {
    load.erasing.last_with_rows()
  } else {
    none
  }

  before: Text = load.copy_of(typed) else last_rows else load.ticket
  if ticket.has_rows(typed) and (typed.count("\n") - before.count("\n")).abs() >= 2 {
    entries = entries_of(typed)
    kept = lasting_keys(entries_of(before), entries)

    if erasing.is_step(load.ticket, typed) and lines_only_in(typed, load.ticket) < 2 {
      // The log may yet get the erased lines back, and then needs her answers about them.
      shown = Set.of(List.filled_by(entries.size, at => lines.key_at(entries, at)))
      keep_answers(edit load, key => kept.has(key) or not shown.has(key))
    } else {
      keep_answers(edit load, key => kept.has(key))
      load.confirmed.retain((_, concern) => concern is :dry(_))
      load.has_confirmed_columns = false
    }
  }

  load.erasing.record(load.ticket, typed)
  load.ticket = typed
}

fn keep_answers(edit load: Load, is_kept: fn(Str) -> Bool) {
  load.choices.retain((key, _) => is_kept(key))
  load.moistures.retain((key, _) => is_kept(key))
  load.confirmed.retain((key, _) => is_kept(key))
}

fn entries_of(text: Str) -> List<Entry> { ticket.read_unless_too_long(text).entries }

// A line is the same one if the ticket has it as many times as before. A remark that she has
// counted stays counted, since nothing would ask about it again.
fn lasting_keys(before: [Entry], after: [Entry]) -> Set<Text> {
  var kept = Set<Text>()
  for entries in [before, after] {
    for at, entry in entries {
      is_same =
        before.count(it => it.text == entry.text) == after.count(it => it.text == entry.text)
      if is_same or entry.role == :remark { kept.add(lines.key_at(entries, at)) }
    }
  }

  kept
}
