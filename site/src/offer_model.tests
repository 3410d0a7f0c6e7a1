// Draws a day of trucks that lack their sand's moisture, and follows it with a plain list.
import test_tabs { BrowserTab }
import ./page_helpers { paste_over }
import ./pour_helpers { entries, offers, open_pour, remarks, sand_field }
import ./sample_tickets { numbered }

with test_tabs

type Few = Int where 0 <= it <= 3

// The allowances are worked by hand. At 5% the sand has 459.33 lb of free water, and at 7% 708.32.
table Wetness | percent: Str | allowance: Str {
  damp        | "5"          | "39 gal left"
  usual       | "6"          | "24 gal left"
  wet         | "7"          | "9 gal left"
}

type Move =
  | arrive(printed: Wetness?)
  | press
  | enter(Wetness?)
  | open(place: Few)
  | remove(place: Few, is_undone: Bool)
  | reload

data Plain { number: Int, is_asked: Bool, moisture: Wetness?, source: Int? = none }

data Day { trucks: List<Plain> = [], open: Int? = none, last_number: Int = 1000 }

fn Day.asked_place(self) -> Size? { @trucks.find_where(it => it.number == @open and it.is_asked) }

// The open truck's place, with the number and the moisture that it's offered.
fn Day.offer(self) -> (Size, Int, Wetness)? {
  place = try @asked_place()
  if @trucks[place].moisture is not none { return none }
  earlier = try @trucks[..place].last_where(it => it.moisture is not none)
  (place, earlier.number, try earlier.moisture)
}

fn Day.button(self) -> Text? {
  (_, number, moisture) = try @offer()
  "Use {moisture.percent}% from {number}"
}

fn Day.make(edit self, move: Move, tab: BrowserTab) {
  match move {
    :arrive(printed) => {
      @last_number += 1
      figure = printed.map(it => "{it.percent}.0%") else "    "
      paste_over(tab, numbered(@last_number).replace("6.0%", figure))
      @trucks.push(Plain { number: @last_number, is_asked: printed is none, moisture: printed })
      @open = @last_number
    }
    :press => if @offer() is some((place, number, moisture)) {
      tab.click(@button() else panic("there's an offer"))
      (@trucks[place].moisture, @trucks[place].source) = (moisture, number)
    }
    :enter(typed) => if @asked_place() is some(place) {
      tab.type(sand_field, typed?.percent else "")
      (@trucks[place].moisture, @trucks[place].source) = (typed, none)
    }
    :open(place) => if @trucks.get(place) is some(chosen) {
      tab.click("Open {chosen.number}")
      @open = chosen.number
    }
    :remove(place, is_undone) => if place < @trucks.size {
      tab.click("Remove {@trucks[place].number}")
      if is_undone { return tab.click("Undo") }
      if @trucks.remove(place).number == @open { @open = none }
    }
    :reload => tab.reload()
  }
}

test "a truck's moisture only changes by her own press or typing, and its entry says which" (
  moves: [Move; 5],
) {
  set_time_limit(120s)
  tab = open_pour()
  var day = Day {}
  for move in [Move.arrive(:usual), Move.arrive(none), Move.press, Move.arrive(none)] + moves[..] {
    day.make(move, tab)
    expect offers(tab) == [day.button()].filter_map(it => it)
    expect entries(tab).map(entry => Text(entry.cut_last('|').1?.trim() else ""))
      == day.trucks.map(it => Text(it.moisture?.allowance else "–"))
    expect remarks(tab)
      == day.trucks.map(it => it.source.map(number => "SAND moisture from {number}.") else "")
  }
}
