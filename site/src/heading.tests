fn heading(line: Str) -> Heading { read(words.of(line)) else panic("that's a heading") }

fn columns(line: Str) -> List<Column> { heading(line).places.map(place => place.column) }

test "names of several words are one column each, however they're spaced" {
  line = each(
    "Material   Design Qty   Required   Batched   % Var   % Moisture   Actual Wat",
    "Material Design Qty Required Batched % Var % Moisture Actual Wat",
  )
  expect columns(line) == [:design, :target, :actual, :variance, :moisture, :workings]
}

test "columns can come in any order, and one for units has no figures" {
  expect columns("Code|Material|Abs%|Moist%|UOM|Actual|Adj Target")
    == [:absorption, :moisture, :actual, :target]
}

test "a correction for moisture isn't the moisture" {
  expect columns("Item  Target  Actual  Moisture Adj  Actual Moisture  Abs Water")
    == [:target, :actual, :workings, :moisture, :workings]
}

test "the basis of the moisture is only known if the heading says it" {
  expect heading("Item  Target  Actual  Total Moist %  Abs %").basis() == :total
  expect heading("Item  Target  Actual  Moisture (free)  Abs %").basis() == :free
  expect heading("Item Target Actual Surface Moisture").basis() == :free
  expect heading("Item  Target  Actual  Surf Moist").basis() == :free
  expect heading("Item  Target  Actual  Tot Moist").basis() == :total
  expect heading("Item  Target  Actual  Moisture  Absorption").basis() is none
  expect heading("Item Target Actual Moisture Free Water").basis() is none
}

test "the weights' unit is read, and not another column's" {
  expect heading("Item  Target (kg)  Actual (kg)  Free water (L)").unit == :kilogram
  expect heading("Item  Target  Actual  Free water (gal)").unit is none
}

test "other lines aren't headings" {
  line = each(
    "",
    "Truck  Driver  Ticket",
    "Design 320 gl  Actual 300 gl",
    "Actual slump",
    "Sand target 900kg actual=905kg",
  )
  expect read(words.of(line)) is none
}
