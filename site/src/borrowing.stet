// The moistures that one truck can take from another.
import unicode
import ./answers { Answers }
import ./lines { Line }
import ./moisture { Basis, FreeContent }
import ./review { Review }
import ./wetness

// What a moisture is a figure for. A free moisture that was taken for a total one would add to the
// allowance, so the two never match.
pub data Measure { label: Text, basis: Basis }

// The line is a counted sand or stone with this label, and its moisture is said to be of this kind.
pub spec fn is_measure_of(measure: Measure, line: Line, checked: Review) -> Bool {
  line.status is :counted(item)
    and item.kind is :sand | :stone
    and line.entry.label != ""
    and measure.label == unicode.fold_simple(line.entry.label)
    and (line.entry.basis else checked.context.basis) == measure.basis
}

pub fn measure_of(line: Line, checked: Review) -> Measure? {
  claim every measure: Measure { (result == measure) == is_measure_of(measure, line, checked) }

  item = try line.ingredient()
  if not item.kind.is_aggregate() or line.entry.label.is_empty() { return none }
  Measure { label: unicode.fold_simple(line.entry.label), basis: try checked.basis_of(line) }
}

// What a truck has for later ones. Of several rows with one label, the wettest leaves the least
// water to add.
pub fn lendable(checked: Review, given: Answers) -> Map<Measure, FreeContent> {
  // No figure is made up, or comes from another material or the other kind of moisture.
  claim every measure, content in result {
    checked.lines.any(line => {
      is_measure_of(measure, line, checked)
        and wetness.is_own_figure(content, line.entry, line.key, given, measure.basis)
    })
  }

  var found = Map<Measure, FreeContent>()
  for line in checked.lines {
    measure = measure_of(line, checked) else continue
    content = settled_content(line, given, measure.basis) else continue
    found[measure] = max(content, found.get(measure) else content)
  }

  found
}

// A figure in a column that was only assumed may not be a moisture at all.
fn settled_content(line: Line, given: Answers, basis: Basis) -> FreeContent? {
  content = try wetness.content_of(line.entry, line.key, given, basis)
  is_assumed = line.entry.has_assumed_columns and line.entry.row?.moisture == content
  if is_assumed and not given.load.has_confirmed_columns { none } else { content }
}

// The name of the truck that this row's moisture was taken from, for as long as that's in use.
pub fn source_of(line: Line, checked: Review, given: Answers) -> Text? {
  name = try given.load.moistures.get(line.key)?.source?.name
  if line.ingredient()?.kind.is_aggregate() != true { return none }
  basis = checked.basis_of(line)
  lowest = wetness.lowest_moisture(line.entry, given, basis)
  is_used = wetness.printed_moisture(line.entry, lowest) is none
    and wetness.read_moisture(try given.load.moisture_at(line.key, basis), lowest) is not none
  if is_used { name } else { none }
}
