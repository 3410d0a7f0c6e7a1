// Reads a pasted ticket into entries. Every line that isn't blank becomes one, so that nothing is
// dropped before the inspector has had the chance to see it.
import ./addition_row
import ./additions
import ./figures
import ./further_water { Further }
import ./heading { Heading }
import ./ingredient { Kind }
import ./labeled_row
import ./labels
import ./moisture { Basis }
import ./plant_total { Total }
import ./remarks
import ./row { Row }
import ./vocabulary
import ./words { Word }

// A real ticket has a few dozen lines, and a pasted book would stall the page.
pub fn is_too_long(text: Str) -> Bool { text.size > 20_000 or text.count("\n") >= 300 }

// A `remark` is something like a date, a slump or a total.
pub type Role = heading | remark | ingredient

// `line` counts from 1. `row` is there whenever figures could be read, even in most remarks. An
// addition meets the rule for added water and ice. If its words are on the line above, `caption`
// has them. `totals` only matter if the entry is set aside, and `further` if it's counted.
pub data Entry {
  line: Size,
  text: Text,
  role: Role,
  label: Text,
  row: Row? = none,
  basis: Basis? = none,
  has_assumed_columns: Bool = false,
  is_addition: Bool = false,
  caption: Text? = none,
  totals: List<Total> = [],
  further: Further? = none,
}

pub fn Entry.label_key(self) -> Text { @label.lower_ascii() }

// Whether counting its weight as this kind could drop other water or ice that's on its line.
pub fn Entry.has_further_water(self, kind: Kind?) -> Bool {
  @further == :water
    or (@further == :amount and kind is some(:water | :ice | :drum_water | :added_water))
}

// `heading` is the text of the first one, and is none if the ticket has no heading.
pub data Ticket { entries: List<Entry>, heading: Text? }

// A stray figure, as in "Call Sam at 5", is asked about, but doesn't make a ticket of its text.
pub fn Ticket.row_count(self) -> Int {
  @entries.count(entry => {
    has_weight = entry.row?.target is not none
      or figures.has_amount(words.of(entry.text))
      or (labels.names_ingredient(entry.text) and figures.count_in(entry.text) > 0)
    entry.role == :ingredient and has_weight
  })
}

// This is asked at every keystroke, and one plain row saves reading the rest.
pub fn has_rows(text: Str) -> Bool {
  claim if text.is_blank() { not result }

  if text.is_blank() or is_too_long(text) { return false }
  text.lines().any(line => figures.has_digit(line) and remarks.has_row_shape(words.of(line)))
    or read(text).row_count() > 0
}

pub fn read_unless_too_long(text: Str) -> Ticket {
  read(if is_too_long(text) { "" } else { text })
}

pub fn read(text: Str) -> Ticket {
  lines = text.lines()
  is_csv =
    lines.any(line => heading.has_comma_cells(line) and heading_in(line, is_csv: true) is not none)
  first_heading = lines.find_where(line => heading_in(line, is_csv: is_csv) is not none)

  var entries = List<Entry>(), columns = heading.assumed(), caption: Text? = none
  for index, line in lines {
    line_words = words.of(line, is_csv: is_csv)
    is_first = entries.last()?.caption is none
    just_above: Text? = if is_first { copy caption } else { none }
    caption = additions.caption_after(line_words, caption)
    if heading_in(line, is_csv: is_csv) is some(found) {
      columns = found
      entries.push(Entry {
        line: index + 1,
        text: words.joined(line_words),
        role: :heading,
        label: "",
      })
    } else if caption is some(above) and additions.holds_only_figures(line_words) {
      entries.push(entry_under(above, line_words, index + 1, is_first))
    } else {
      is_in_table = index > (first_heading else -1)
      entries.append(entries_on(line_words, index + 1, columns, is_in_table, just_above))
    }
  }

  Ticket { entries, heading: entries.first_where(entry => entry.role == :heading)?.text }
}

// Of several figures, across or down, there's no telling which is the water.
fn entry_under(caption: Str, line: [Word], line_number: Size, is_first: Bool) -> Entry {
  text = words.joined(line)
  if not is_first or figures.count_in(text) > 1 {
    return Entry {
      line: line_number,
      text,
      role: :ingredient,
      label: "",
      is_addition: true,
      caption,
    }
  }

  both = words.of("{caption} {text}")
  Entry {
    ..as_addition(entry_for(both, line_number, heading.assumed(), false), both),
    text,
    caption,
  }
}

fn as_addition(entry: Entry, statement: [Word]) -> Entry {
  found = if entry.row is some(printed) { addition_row.confirmed(printed, statement) } else { none }
  Entry {
    ..entry,
    role: :ingredient,
    row: found,
    has_assumed_columns: entry.has_assumed_columns and found is not none,
    is_addition: true,
  }
}

fn entries_on(
  line: [Word],
  line_number: Size,
  columns: Heading,
  is_in_table: Bool,
  caption: Text?,
) -> List<Entry> {
  parts = statements(line)
  held = additions.held_among(parts)
  var entries = List<Entry>(), is_after_addition = false
  for at, part in parts {
    // What follows added water on its line may be more of it, even above the table.
    entry = entry_for(part, line_number, columns, is_in_table or is_after_addition)
    sense: Sense = if held[at] {
      :addition
    } else {
      is_totals = not is_after_addition and is_only_totals(entry, part, columns, is_in_table)
      sense_of(entry, part, Surroundings {
        is_totals,
        has_caption: caption is not none,
        is_after_addition,
      })
    }

    if sense == :addition { is_after_addition = true }
    entries.push(match sense {
      :addition => as_addition(entry, part)
      :amount_of_caption => as_addition(Entry { ..entry, caption }, part)
      :more_of_addition => as_addition(Entry { ..entry, row: none }, part)
      :remark => Entry { ..entry, role: :remark, row: none }
      :amount_in_doubt => Entry { ..entry, row: none, has_assumed_columns: false }
      :as_read => entry
    })
  }

  entries
}

// What a statement is taken for. An `addition` meets the owner's rule for added water and ice,
// which comes before anything else that its line says.
type Sense = addition | amount_of_caption | more_of_addition | remark | amount_in_doubt | as_read

// `has_caption` says that the line above names added water, and gives no figure for it.
data Surroundings { is_totals: Bool, has_caption: Bool, is_after_addition: Bool }

// The steps that find water come before the one that sets a statement aside, since the same
// statement can suit both.
fn sense_of(entry: Entry, statement: [Word], around: Surroundings) -> Sense {
  would_be_set_aside = around.is_totals or entry.role == :remark

  // "Actual 30 gal" is a plant's total, except just under "Water added on site".
  if would_be_set_aside and around.has_caption and plant_total.has_actual_amount(statement) {
    return :amount_of_caption
  }

  // "Total: 30 gal" is a remark, except after added water on its line.
  if would_be_set_aside
      and around.is_after_addition
      and entry.totals.is_empty()
      and further_water.is_in_remark(statement) {
    return :more_of_addition
  }

  // A plant's total, a plain limit or a blank has nothing to count, even if it reads as a row. So
  // its amount isn't worth doubting either.
  if around.is_totals or additions.is_harmless(statement) { return :remark }

  if is_doubtful_later_water(entry, statement) { :amount_in_doubt } else { :as_read }
}

// Whether a statement has the plant's totals, and nothing else that could be counted.
fn is_only_totals(entry: Entry, statement: [Word], columns: Heading, is_in_table: Bool) -> Bool {
  if entry.totals.is_empty() { return false }
  if entry.role == :remark { return true }
  rest = plant_total.rest_of(statement) else return false
  not remarks.may_be_ingredient(rest, row.read(rest, columns), is_in_table)
}

// Water from the drum or the site has no tolerance, so a wrong figure wouldn't show as off target.
fn is_doubtful_later_water(entry: Entry, statement: [Word]) -> Bool {
  found = entry.row else return false
  labels.meaning(entry.label).kind is some(:drum_water | :added_water)
    and not addition_row.is_clear(found, statement)
}

fn heading_in(line: Str, is_csv: Bool = false) -> Heading? {
  if heading.is_sentence(line) { return none }
  heading.read(words.of(line, is_csv: is_csv))
}

// A ticket's footer can hide real water among other facts, as in "Slump: 4 in  Water in Truck:
// 5 gl  Trim Water: 0 gl". Such a line is cut into its statements, and any other is left whole.
fn statements(line: [Word]) -> List<List<Word>> {
  if line.is_empty() { return [] }
  if not labels.names_later_water(words.joined(line)) { return [line] }

  tells_of_addition = additions.has_words(words.joined(line))
  var parts: List<List<Word>> = [[]], is_beside_limit = false
  for at, word in line {
    if figures.is_part_of_figure(word.text) { is_beside_limit = false }
    if not is_beside_limit and is_finished(parts[parts.size - 1]) and begins_statement(line, at) {
      is_beside_limit = tells_of_addition and may_part_limit(parts[parts.size - 1], line[at..])
      if not is_beside_limit { parts.push([]) }
    }

    parts[parts.size - 1].push(word)
  }

  parts
}

fn is_finished(part: [Word]) -> Bool {
  colon = part.find_where(word => word.text.has(':')) else return false
  colon < part.size - 1
}

fn begins_statement(line: [Word], at: Size) -> Bool {
  word = line[at]
  if figures.is_part_of_figure(word.text) or word.text is "in" | "/" { return false }
  is_break = word.starts_cell or not words.are_in_columns(line)
  is_break and line[at..].any(later => later.text.has(':'))
}

// A cut could part "Max" from its "water added", and leave a limit to be counted. A cell with a
// name of its own, such as "Max: 12 gal", is plainly another statement.
fn may_part_limit(before: [Word], after: [Word]) -> Bool {
  from = (before.find_last_where(word => figures.is_part_of_figure(word.text)) else -1) + 1
  colon = after.find_where(word => word.text.has(':')) else 0
  is_aside = colon > 0 and (after[1].starts_cell or after[0].text.ends_with(")"))
  end = if not after[0].starts_cell { colon + 1 } else if is_aside { 1 } else { 0 }
  vocabulary.sounds_like_limit("{words.joined(before[from..])} {words.joined(after[..end])}")
}

fn entry_for(part: [Word], line: Size, columns: Heading, is_in_table: Bool) -> Entry {
  labeled = labeled_row.as_table(part)
  table = labeled else labeled_row.Table { heading: columns, row: part }
  found = row.read(table.row, table.heading)
  Entry {
    line,
    text: words.joined(part),
    role: if remarks.may_be_ingredient(part, found, is_in_table) { :ingredient } else { :remark },
    label: row.label_of(table.row, table.heading),
    row: found,
    basis: table.heading.basis(),
    has_assumed_columns: table.heading.is_assumed and found?.target is not none,
    totals: plant_total.all_in(part),
    further: if found is some(printed) {
      further_water.on(table.row, table.heading, printed, labeled is not none)
    } else {
      none
    },
  }
}
