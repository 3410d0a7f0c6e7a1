fn texts(words: [Word]) -> List<Text> { words.map(word => word.text) }

test "a run of spaces starts a cell, and a single space doesn't" {
  words = of("57 STONE  18,090 lb")
  expect texts(words) == ["57", "STONE", "18,090", "lb"]
  expect words.map(word => word.starts_cell) == [true, false, true, false]
  expect (words[2].from, words[2].to) == (10, 16)
}

test "an empty cell between separators keeps its place" {
  line = each("a\t\tb", "a||b", "a; ;b")
  expect of(line).map(word => word.from) == [0, 200]
}

test "commas only separate cells on a comma-separated ticket, and not inside quotes" {
  expect texts(of(`Sand,"14,080",4.5`, is_csv: true)) == ["Sand", "14,080", "4.5"]
  expect texts(of("Sand 14,080")) == ["Sand", "14,080"]
}

expect letter_runs("#57STONE/Dry H2O") == ["stone", "dry", "water"]
