// Cuts a line into words, and remembers where each one stood, since a blank cell can only be found
// by its position.

// `starts_cell` is true after a separator or a run of spaces. In a line that has separators, a
// word's position comes from the number of its cell.
pub data Word { text: Text, from: Int, to: Int, starts_cell: Bool }

const cell_spacing = 100

// A comma is usually part of a number, so the caller says whether this ticket is comma-separated.
pub fn of(line: Str, is_csv: Bool = false) -> List<Word> {
  plain = line.replace("\u{a0}", " ").replace("−", "-")
  cells = cells_of(plain, is_csv)
  if cells.size == 1 { return spaced(cells[0]) }

  var found = List<Word>()
  for index, cell in cells {
    for position, word in spaced(cell) {
      from = index * cell_spacing
      found.push(Word { text: word.text, from, to: from + 1, starts_cell: position == 0 })
    }
  }

  found
}

fn cells_of(line: Str, is_csv: Bool) -> List<Text> {
  var cells: List<Text> = [""], is_quoted = false
  for character in line.chars {
    if is_csv and character == '"' {
      is_quoted = not is_quoted
    } else if character is '\t' | '|' | ';' or (is_csv and character == ',' and not is_quoted) {
      cells.push("")
    } else {
      cells[cells.size - 1].push_char(character)
    }
  }

  cells
}

fn spaced(text: Str) -> List<Word> {
  var found = List<Word>(), from = 0, is_after_gap = true
  for part in text.split(' ') {
    to = from + part.char_count()
    if not part.is_empty() {
      found.push(Word { text: part, from, to, starts_cell: is_after_gap })
    }

    is_after_gap = part.is_empty()
    from = to + 1
  }

  found
}

pub fn joined(words: [Word]) -> Text { words.map(word => word.text).join(" ") }

pub fn squeezed(text: Str) -> Text { text.words().list().join("") }

// Whether the words stand in columns. Text that's copied from a PDF often has only single spaces.
pub fn are_in_columns(words: [Word]) -> Bool { words.count(word => word.starts_cell) >= 3 }

// What sets a line's cells apart: one space, two, more, or a separator such as a tab.
pub type Spacing = single | double | padded | separated

pub fn spacing_of(words: [Word]) -> Spacing {
  var widest = 0
  for at in 1..words.size { widest = max(widest, words[at].from - words[at - 1].to) }
  if widest >= cell_spacing - 1 {
    :separated
  } else if widest > 2 {
    :padded
  } else if widest == 2 {
    :double
  } else {
    :single
  }
}

// The runs of letters in a text, in lower case, so "#57STONE/Dry" gives "stone" and "dry".
pub fn letter_runs(text: Str) -> List<Text> {
  var letters = ""
  for character in text.lower_ascii().replace("h2o", " water ").chars {
    is_letter = character is 'a'..='z' | 'À'..='ɏ'
    letters.push_char(if is_letter { character } else { ' ' })
  }

  letters.words().list().map(word => Text(word))
}
