// Reads the bucket's geometry back, for loads that stretch it in different ways.
import test_tabs { BrowserTab, css }
import ./page_helpers { number_of, open_with }
import ./sample_tickets { plain_ticket }

with test_tabs

type Sample = plain | far_over | nearly_dry | crowded | lacking_moisture

fn open_sample(sample: Sample) -> BrowserTab {
  open_with(match sample {
    :plain => plain_ticket
    :far_over => "{plain_ticket}\nWater added on site: 200 gal"
    :nearly_dry => plain_ticket.replace("252 gal     250", "120 gal     120")
    :crowded => plain_ticket + List.filled_by(8, n => "\nRETARDER #{n}  9 oz  9 oz").join("")
    :lacking_moisture => plain_ticket.replace("6.0%", "    ")
  })
}

fn path_numbers(tab: BrowserTab, selector: Str) -> List<F64> {
  path = tab.attribute(css(selector), "d") else panic("that should be a path")
  path.words().list().filter_map(word => word.trim_start_chars(ascii_set("MLCQHV")).to_float())
}

fn is_near(a: F64, b: F64) -> Bool { (a - b).abs() < 0.01 }

// In a drawing, y grows downward.
data Span { top: F64, bottom: F64 }

fn span_of(tab: BrowserTab, selector: Str) -> Span {
  top = number_of(tab, selector, "y")
  Span { top, bottom: top + number_of(tab, selector, "height") }
}

fn Span.middle(self) -> F64 { (@top + @bottom) / 2.0 }

fn wall(tab: BrowserTab) -> Span {
  outline = path_numbers(tab, ".wall")
  Span { top: outline[1], bottom: outline[5] }
}

fn layer(tab: BrowserTab, at: Int) -> Span { span_of(tab, ".layer:nth-child({at + 1})") }

fn share(at: Int) -> Text { ".bucket > .share:nth-of-type({at + 1})" }

test "the layers rise from the floor with no gap, and they and the limit stay below the rim" {
  tab = open_sample(each(Sample.all))
  var surface = wall(tab).bottom
  for at in 0..tab.count(css(".layer")) {
    expect is_near(layer(tab, at).bottom, surface)
    surface = layer(tab, at).top
  }

  limit = path_numbers(tab, ".limit path")[1]
  expect wall(tab).top < min(surface, limit)
  expect span_of(tab, ".bucket .total rect").bottom < wall(tab).bottom

  // What's left, or too much, is the space between the two.
  if tab.count(css(".room, .excess")) > 0 {
    for band in [".room, .excess", "rect[fill]"].map(selector => span_of(tab, selector)) {
      expect is_near(band.top, min(surface, limit)) and is_near(band.bottom, max(surface, limit))
    }
  }
}

test "every stream runs from its own label to its own layer, however thin that is" {
  tab = open_sample(each(Sample.all))
  for at in 0..tab.count(css(".layer")) {
    stream = path_numbers(tab, "{share(at)} .stream")
    (start, end) =
      (Span { top: stream[1], bottom: stream[16] }, Span { top: stream[7], bottom: stream[9] })
    band = layer(tab, at)
    expect is_near(start.middle(), span_of(tab, "{share(at)} .spout").middle())
    expect is_near(end.bottom, band.bottom) and is_near(end.top, min(band.top, band.bottom - 1.5))
    expect tab.attribute(css(share(at)), "data-kind")
      == tab.attribute(css(".layer:nth-child({at + 1})"), "data-kind")
  }
}

test "the labels are in the picture, and none covers another" {
  tab = open_sample(each(Sample.all))
  var below = wall(tab).bottom + 15.0
  for at in 0..tab.count(css(".share")) {
    spout = span_of(tab, "{share(at)} .spout")
    name = number_of(tab, "{share(at)} .name", "y")
    amount = number_of(tab, "{share(at)} .amount", "y")
    expect 0.0 < spout.top < name < amount <= spout.bottom + 0.01 < below
    below = spout.top
  }
}

test "a label that has room is level with the middle of its layer" {
  tab = open_sample(:plain)
  expect is_near(span_of(tab, "{share(0)} .spout").middle(), layer(tab, 0).middle())
}

test "the stones and their absorbed water are drawn outside the bucket" {
  tab = open_sample(:plain)
  expect number_of(tab, ".bucket .absorbed .name", "y") > wall(tab).bottom
}
