// Opens the page on a scene, and reads its drawing back, in meters from the room's left corner.
import json
import test_tabs { BrowserTab, css, open_blank_tab, open_tab, role }
import vectors { Vec2, vec2 }
import ./rules/scene { Ladder, Room, Scene }
import ./state/saves { Saved }

pub fn open_scene(room: Room, ladders: List<Ladder>) -> BrowserTab {
  tab = open_blank_tab()
  tab.store(:local, "board", json.encode(Saved { scene: Scene { room, ladders } }))
  tab.visit("/")

  // A fall is the same at any frame rate, and fewer frames make a quicker test.
  tab.set_frame_rate(20)
  tab
}

// A four meter ladder at 72 degrees, with three chalks and a can, which stands if it's let go.
pub fn open_sample() -> BrowserTab {
  open_scene(Room { floor: 20 }, [Ladder { chalks: Set.of([2, 5, 8]), cans: Set.of([7]) }])
}

pub fn point_to(tab: BrowserTab, x: F64, y: F64) {
  tab.point_at(role(:img, "The blackboard"), x * 1000.0, -y * 1000.0)
}

pub fn press_at(tab: BrowserTab, x: F64, y: F64) {
  point_to(tab, x, y)
  tab.pointer_down()
}

pub fn tap_at(tab: BrowserTab, x: F64, y: F64) {
  press_at(tab, x, y)
  tab.pointer_up()
}

// One chalk's trace in the "guided" or the "free" run.
pub fn trace_of(tab: BrowserTab, run: Str, rung: Int, index: Int = 0) -> List<Vec2<F64>> {
  points(tab, "#marks-{index} .{run} .trace[data-rung='{rung}']")
}

// The points of the one path that the selector matches.
pub fn points(tab: BrowserTab, selector: Str) -> List<Vec2<F64>> {
  path = tab.attribute(css(selector), "d") else panic("{selector} isn't a path")
  var found = List<Vec2<F64>>()
  for pair in path.replace("M", "L").split('L') {
    (x, some(y)) = pair.cut(' ') else continue
    found.push(vec2(number(x), -number(y)) / 1000.0)
  }

  found
}

fn number(text: Str) -> F64 { text.to_float() else panic("{text} isn't a number") }

// The foot, the knee and the top of a ladder.
pub fn rail(tab: BrowserTab, index: Int = 0) -> List<Vec2<F64>> {
  points(tab, ".ladder-{index} .rail.front")
}

pub fn is_at(point: Vec2<F64>, x: F64, y: F64) -> Bool { (point - vec2(x, y)).length() < 0.005 }

// The foot's three figures, and its verdict.
pub fn card(tab: BrowserTab) -> List<Text> { tab.texts(css(".foot dd, .foot .gauge + p")) }

pub fn labels(tab: BrowserTab) -> List<Text> { tab.texts(css(".forces text")) }

// The nine cells of each row in the table of kept falls, without the buttons in the first.
pub fn kept_rows(tab: BrowserTab) -> List<List<Text>> {
  cells = tab.texts(css(".kept-falls tbody td"))
  names = tab.texts(css(".kept-falls .name b"))
  expect cells.size == 9 * names.size
  List.filled_by(names.size, i => [names[i]] + cells[i * 9 + 1..i * 9 + 9])
}

// Each row's name and figures, as in "1: 75.0°, 3.86 m, …".
pub fn kept_figures(tab: BrowserTab) -> List<Text> {
  kept_rows(tab).map(row => "{row[0]}: {row[2..].join(", ")}")
}

pub fn open_lesson(title: Str) -> BrowserTab {
  tab = open_tab("/")
  tab.set_frame_rate(20)
  tab.click(title)
  tab
}

pub fn click_each(tab: BrowserTab, buttons: [Str]) {
  for button in buttons { tab.click(button) }
}

// The lean is in tenths of a degree.
pub fn keep_from(tab: BrowserTab, lean: Int) {
  tab.type("Lean", "{lean}")
  click_each(tab, ["Let go", "Keep"])
}

// Why Keep is off, or none if it's on.
pub fn refusal(tab: BrowserTab) -> Text? {
  if tab.is_enabled("Keep") { return none }
  tab.texts(css("#keep-verdict")).join("")
}

// How many traces are drawn of each kept fall, from 1 to 6.
pub fn kept_traces(tab: BrowserTab) -> List<Int> {
  List.filled_by(6, i => tab.count(css(".blackboard .kept-{i + 1} .trace")))
}

pub fn ticks(tab: BrowserTab) -> List<Bool> {
  numbers = kept_rows(tab).filter(row => not row[0].ends_with("B") and not row[0].ends_with("C"))
  numbers.map(row => tab.is_checked("Draw fall {row[0].first_bytes(1)}"))
}

pub fn lesson_of(tab: BrowserTab) -> Text {
  tab.texts(css(".lessons [aria-pressed=true]")).join(", ")
}

pub fn kick_at(tab: BrowserTab, strength: Int) {
  tab.type("Kick strength", "{strength}")
  tab.click("Kick")
}

// A moment is 1/240 s.
pub fn wind(tab: BrowserTab, moment: Int) { tab.type("Time", "{moment}") }

pub fn last_moment(tab: BrowserTab) -> Int {
  tab.attribute("Time", "max")?.to_int() else panic("the timeline has an end")
}

// The lines that are showing, as in "0.00 s The foot slips."
pub fn commentary(tab: BrowserTab) -> List<Text> { tab.texts(css(".notes li")) }

// Winds to the end of the fall, and reads the commentary.
pub fn whole_tale(tab: BrowserTab) -> List<Text> {
  wind(tab, last_moment(tab))
  commentary(tab)
}
