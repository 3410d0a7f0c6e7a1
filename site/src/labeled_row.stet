// Reads a row that names its own figures, as in "Sand: target 900 kg, actual 905 kg, moisture 5%".
import ./figures
import ./heading { Heading }
import ./words { Word }

// The line as a table of one row: its names become the heading, and `row` has the rest.
pub data Table { heading: Heading, row: List<Word> }

pub fn as_table(line: [Word]) -> Table? {
  loose = words.of(words.joined(line).replace("=", " ").replace(":", " "))
  start = try loose.find_where(word => heading.begins_column_name(word.text))

  // The label is made one word, so that no number in it is taken for a figure.
  label = Word { ..loose[0], text: words.joined(loose[..start]) }
  var names = List<Word>(), row: List<Word> = [label], is_after_figure = true
  for word in loose[start..] {
    is_figure = figures.is_part_of_figure(word.text)
    if is_figure {
      row.push(word)
    } else {
      names.push(Word { ..word, starts_cell: is_after_figure })
    }

    is_after_figure = is_figure
  }

  // Each figure follows its own name, so none can be another column's.
  var found = try heading.read(names)
  for edit place in found.places { place.name_from = none }
  has_all_figures = figures.trailing(row[1..]).size == found.places.size
  if has_all_figures and is_after_figure { Table { heading: found, row } } else { none }
}
