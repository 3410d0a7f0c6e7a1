// Draws a day's work on the page, and follows it with a plain list of trucks.
import test_tabs { BrowserTab }
import ./page_helpers { empty_box, figures, headline, paste_over }
import ./pour_helpers { entries, entries_in_file, open_pour, ratio_field }
import ./sample_tickets { numbered }

with test_tabs

type Few = Int where 0 <= it <= 3
type Gallons = Int where 0 <= it <= 60

type Move =
  | paste(ticket: Few)
  | cut_and_paste(ticket: Few)
  | paste_and_undo
  | next_truck
  | open(place: Few)
  | water(Gallons)
  | ratio(steps: Few)
  | reject
  | example
  | reload
  | remove(place: Few, is_undone: Bool)
  | new_pour(is_undone: Bool)

// `limit` is in thousandths.
data Plain { number: Int, gallons: Int = 0, limit: Int }

data Day { trucks: List<Plain> = [], open: Int? = none, limit: Int = 450 }

// The ticket has 2,498.34 lb of water on 6,000 lb of cement. These are in hundredths of a pound.
fn Plain.water(self) -> Int { 249_834 + 834 * @gallons }

fn Plain.room(self) -> Int { (600 * @limit - @water()).floor_div(834) }

fn Plain.verdict(self) -> Text {
  if @room() >= 0 { "Within limits" } else { "Outside limits" }
}

fn Plain.figures(self) -> List<Text> {
  ["0.{@water().ceil_div(600)}", "0.{@limit}", "{@room().abs()} gal"]
}

fn Plain.entry(self) -> Text {
  [ratio, limit, amount] = @figures() else panic("there are three")
  allowance = if @room() >= 0 { "{amount} left" } else { "over by {amount}" }
  "{@number} | {@verdict()} | {ratio} | {limit} | {@gallons} gal | {allowance}"
}

fn Day.open_place(self) -> Size? { @trucks.find_where(it => it.number == @open) }

fn Day.arrive(edit self, number: Int) {
  if not @trucks.any(it => it.number == number) { @trucks.push(Plain { number, limit: @limit }) }
  @open = number
}

fn Day.make(edit self, move: Move, tab: BrowserTab) {
  match move {
    :paste(ticket) | :cut_and_paste(ticket) => {
      if move is :cut_and_paste(_) { empty_box(tab) }
      paste_over(tab, numbered(1000 + ticket))
      @arrive(1000 + ticket)
    }
    :paste_and_undo => if @open is not none {
      paste_over(tab, numbered(9999))
      tab.click("Undo")
    }
    :next_truck => if @open.take() is not none { tab.click("Next truck") }
    :open(place) => if @trucks.get(place) is some(chosen) {
      tab.click("Open {chosen.number}")
      @open = chosen.number
    }
    :water(gallons) => if @open_place() is some(place) {
      tab.type("Added on site", "{gallons}")
      @trucks[place].gallons = gallons
    }
    :ratio(steps) => {
      @limit = 410 + 30 * steps
      tab.type(ratio_field, "0.{@limit}")
      if @open_place() is some(place) { @trucks[place].limit = @limit }
    }
    :reject => if @open is not none { tab.click("Rejected") }
    :example => {
      tab.click("Too wet")
      tab.type(ratio_field, "0.6")
      tab.click("Add 5 L on site")
      tab.click(if @open is none { "Use my own ticket" } else { "Back to my ticket" })
    }
    :reload => tab.reload()
    :remove(place, is_undone) => if place < @trucks.size {
      tab.click("Remove {@trucks[place].number}")
      if is_undone { return tab.click("Undo") }
      if @trucks.remove(place).number == @open { @open = none }
    }
    :new_pour(is_undone) => if not @trucks.is_empty() {
      tab.click("New pour")
      if is_undone { return tab.click("Undo") }
      self = Day { limit: @limit }
    }
  }
}

test "each truck is listed once, with its own figures, on the page, in the file and when it's opened" (
  moves: [Move; 6],
) {
  set_time_limit(120s)
  tab = open_pour()
  var day = Day {}
  for move in [Move.paste(0), Move.water(20), Move.paste(1)] + moves[..] {
    day.make(move, tab)
    expect entries(tab) == day.trucks.map(it => it.entry())
    if day.open_place() is some(place) { expect figures(tab) == day.trucks[place].figures() }
  }

  if day.trucks.is_empty() { return }
  expect entries_in_file(tab) == entries(tab)
  for logged in day.trucks {
    tab.click("Open {logged.number}")
    expect headline(tab) == logged.verdict() and figures(tab) == logged.figures()
  }
}
