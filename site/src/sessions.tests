// Whatever is done in two tabs, each one's kept falls stay as they were kept.
import random
import test_tabs { BrowserTab, css, open_tab }
import vectors { Vec2 }
import ./helpers { kept_rows, last_moment, lesson_of, points, ticks, trace_of, wind }

with test_tabs

// What the page showed of a fall as it was kept. Every ladder here has a chalk on rung 5.
data Seen { lesson: Text, row: List<Text>, path: List<Vec2<F64>>, is_ticked: Bool = true }

data Model { tab: BrowserTab, falls: Map<Int, Seen> = Map(), removed: (Int, Seen)? = none }

type Deed =
  | press(Text)
  | lean
  | strength
  | kick_later
  | keep
  | tick
  | replay
  | remove
  | undo
  | reload

fn whole_trace(tab: BrowserTab) -> List<Vec2<F64>> {
  wind(tab, last_moment(tab))
  trace_of(tab, "free", 5)
}

fn Model.keep(edit self) {
  if @tab.is_disabled("Time") { @tab.click("Let go") }
  if @tab.is_disabled("Keep") { return }
  var number = 1
  while @falls.has(number) { number += 1 }

  @tab.click("Keep")
  row = kept_rows(@tab).first_where(it => it[0] == "{number}") else panic("it has no row")
  @falls[number] = Seen { lesson: lesson_of(@tab), row, path: whole_trace(@tab) }
  @removed = none
}

fn Model.act(edit self, deed: Deed, roll: Int) {
  numbers = @falls.keys()
  match (deed, numbers.get(roll % max(numbers.size, 1))) {
    (:press(button), _) => {
      @tab.click(button)
      if button is "Wipe" | "First kick" | "Two thirds" {
        for number in numbers { @falls[number].is_ticked = false }
      }
    }
    (:lean, _) => @tab.type("Lean", "{300 + roll * 10}")
    (:strength, _) => @tab.type("Kick strength", "{5 + roll}")
    (:kick_later, _) => {
      @tab.click("Let go")
      wind(@tab, roll)
      @tab.click("Kick")
    }
    (:keep, _) | (:tick | :replay | :remove, none) => @keep()
    (:tick, some(number)) => {
      @tab.click("Draw fall {number}")
      @falls[number].is_ticked = not @falls[number].is_ticked
    }
    (:replay, some(number)) => {
      @tab.click("Replay fall {number}")
      expect whole_trace(@tab) == @falls[number].path and lesson_of(@tab) == @falls[number].lesson
    }
    (:remove, some(number)) => {
      @tab.click("Remove fall {number}")
      @removed = @falls.swap_remove(number).map(seen => (number, seen))
    }
    (:undo, _) => if @tab.is_visible("Undo") {
      if @removed is some((number, seen)) and @tab.is_visible("Fall {number} was removed.") {
        @falls[number] = seen
      }

      @tab.click("Undo")
    }
    (:reload, _) => @tab.reload()
  }
}

fn Model.expect_as_kept(self) {
  numbers = @falls.keys().sorted()
  expect kept_rows(@tab) == numbers.map(it => @falls[it].row)
  expect ticks(@tab) == numbers.map(it => @falls[it].is_ticked)
  for number, seen in @falls {
    trace = ".kept-{number} .trace[data-rung='5']"
    is_drawn = seen.is_ticked and not @tab.is_visible("This is already kept as fall {number}.")
    expect @tab.count(css(trace)) == if is_drawn { 1 } else { 0 }
    if not is_drawn { continue }
    drawn = points(@tab, trace)
    expect drawn[0] == seen.path[0] and drawn.last() == seen.path.last()
    expect drawn.all(it => seen.path.has(it))
  }
}

test "a kept fall's row, trace and replay never change, and only Remove takes it away" {
  set_time_limit(120s)
  var dice = random.new(each(0..3))
  buttons: List<Text> = [
    "First kick", "Two thirds", "Wipe", "Kick", "Let go", "Hinged", "Right", "Floor rough",
    "Paint on rung 8", "Chalk on rung 1",
  ]
  others: List<Deed> = [
    :lean, :strength, :kick_later, :keep, :keep, :tick, :replay, :remove, :undo, :reload,
  ]
  choices = buttons.map(it => Deed.press(it)) + others + others
  var models = [Model { tab: open_tab("/") }, Model { tab: open_tab("/") }]
  for _ in 0..60 {
    edit model = models[dice.below(2)]
    model.act(choices[dice.below(choices.size)], dice.below(55))
    model.expect_as_kept()
  }

  for model in models {
    model.tab.reload()
    model.expect_as_kept()
  }
}
