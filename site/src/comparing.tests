// What kept falls draw on the board.
import test_tabs { css, wait }
import ./helpers {
  click_each, is_at, keep_from, kept_figures, kept_rows, kept_traces, open_lesson, open_scene,
  points, refusal, ticks, trace_of, whole_tale, wind,
}
import ./rules/scene { Ladder, Room }

with test_tabs

test "a kept fall is drawn while it's ticked, unless it's the one on the board" {
  tab = open_lesson("Two thirds")
  for lean in [750, 600, 450] { keep_from(tab, lean) }
  wind(tab, 400)
  expect tab.count(css(".guided .trace")) == 2 and tab.count(css(".free .trace")) == 2
  expect kept_traces(tab) == [2, 2, 0, 0, 0, 0] and ticks(tab) == [true, true, true]
  expect tab.texts(css(".tag")) == ["1", "2"]

  tab.click("Draw fall 1")
  expect kept_traces(tab) == [0, 2, 0, 0, 0, 0] and tab.texts(css(".tag")) == ["2"]
  tab.type("Floor friction", "60")
  expect kept_traces(tab) == [0, 2, 2, 0, 0, 0] and tab.count(css(".free .trace")) == 0

  tab.click("Wipe")
  expect tab.count(css(".trace, .tag, .pointer")) == 0 and ticks(tab) == [false, false, false]
  tab.click("Draw fall 3")
  expect kept_traces(tab) == [0, 0, 2, 0, 0, 0]
  tab.click("Two thirds")
  expect tab.count(css(".kept .trace")) == 0 and ticks(tab) == [false, false, false]
}

test "the whole fall is kept, with the chalks of the moment, and later changes leave it alone" {
  tab = open_lesson("First kick")
  tab.click("Kick")
  wind(tab, 796)
  whole = trace_of(tab, "free", 2)
  wind(tab, 120)
  tab.click("Stand up")
  tab.type("Lean", "500")
  click_each(tab, ["Chalk on the top", "Keep"])
  rows = kept_rows(tab)
  expect rows[0][1].ends_with("; kicked at 0.00 s")
  expect rows[0][2..].join(", ") == "78.0°, 4.40 m, 0.84 s, 2.68 m, 61%, 1.15 s, 11.4 m/s"

  click_each(tab, ["Chalk on rung 2", "Hinged", "Right"])
  expect kept_traces(tab) == [5, 0, 0, 0, 0, 0] and kept_rows(tab) == rows
  low = points(tab, ".kept-1 .trace[data-rung='2']")
  expect low[0] == whole[0] and low.last() == whole.last() and low.all(it => whole.has(it))
  expect is_at(points(tab, ".kept-1 .trace[data-rung='10']")[0], 0.0, 4.402)

  // Five traces and a mark are all that it draws.
  expect tab.count(css(".kept > *")) == 6 and tab.count(css(".ladder")) == 1
}

test "each top's mark is where it first left its own wall, and one that never did has none" {
  tab = open_scene(Room { floor: 20 }, [
    Ladder { side: :right, is_hinged: true, lean: 600 },
    Ladder { lean: 850, chalks: Set.of([5]) },
  ])
  click_each(tab, ["Let go", "Keep", "Floor rough"])
  expect tab.texts(css(".tag")) == ["1A", "1B"] and kept_traces(tab)[0] == 1
  place = tab.attribute(css(".kept .pointer"), "transform") else ""
  expect place.starts_with("translate(8000 -326") and place.ends_with("scale(-1 1)")
}

test "the whole star mirrors the kept falls at its own corner, but not their numbers" {
  tab = open_lesson("Paint race")
  click_each(tab, ["Let go", "Keep", "Floor rough", "Stand up", "Whole star"])
  wait(1s)
  mirrors = css("use[href='#marks-kept-left']")
  expect tab.count(mirrors) == 3 and tab.count(css("use[href='#marks-kept-right']")) == 0
  expect tab.count(css("#marks-kept-left .trace")) == 1
    and tab.count(css("#marks-kept-left text")) == 0

  board = tab.bounding_box(css(".blackboard"))
  (drawn, opposite) = (tab.bounding_box(css("#marks-kept-left")), tab.bounding_boxes(mirrors)[2])
  expect (drawn.x + opposite.x + opposite.width).is_near(2.0 * board.x + board.width, 3.0)
  expect (drawn.y + opposite.y + opposite.height).is_near(2.0 * board.y + board.height, 3.0)

  tab.click("Ladder B")
  expect tab.count(mirrors) == 0 and tab.count(css("use[href='#marks-kept-right']")) == 3
}

test "eighteen numbers at one height are all on the board, and none covers another" {
  last = Ladder { side: each(scene.Side.left, :right), lean: 800 }
  tab = open_scene(Room { floor: 90 }, [Ladder { lean: 800 }, Ladder { lean: 800 }, last])
  for lean in 800..806 { keep_from(tab, lean) }
  tab.click("Floor icy")
  for width in [1280, 360] {
    tab.resize(width, 800)
    wait(100ms)
    (board, tags) = (tab.bounding_box(css(".blackboard")), tab.bounding_boxes(css(".tag")))
    expect tags.size == 18
    for i, tag in tags {
      expect tag.x > board.x and tag.x + tag.width < board.x + board.width
      expect not tags[..i].any(it => it.overlaps(tag))
    }
  }
}

test "taking a can off and putting it back gives the same fall" {
  tab = open_lesson("Two thirds")
  tab.click("Hinged")
  tab.type("Lean", "800")
  tab.type("Floor friction", "80")
  click_each(tab, ["Paint on rung 4", "Paint on rung 5", "Kick"])
  (told, path) = (whole_tale(tab), trace_of(tab, "free", 10))
  expect told.has("4.76 s It hits the floor at 6.0 m/s.")

  click_each(tab, ["Keep", "Paint on rung 4", "Paint on rung 4", "Kick"])
  expect whole_tale(tab) == told and trace_of(tab, "free", 10) == path
  expect refusal(tab) == "This is already kept as fall 1."
}

test "unticking Free hides the board's own fall, and leaves a kept one to compare" {
  tab = open_lesson("Two thirds")
  click_each(tab, ["Let go", "Keep"])
  expect kept_figures(tab) == ["1: 75.0°, 3.86 m, 0.99 s, 2.58 m, 67%, 1.34 s, 10.1 m/s"]
  tab.type("Lean", "600")
  tab.click("Let go")
  expect whole_tale(tab).has("0.65 s It leaves the wall 2.31 m up, at 67% of its starting height.")
  expect tab.count(css(".free .trace")) == 2

  tab.click("Free")
  expect tab.count(css(".free .trace")) == 0 and kept_traces(tab) == [2, 0, 0, 0, 0, 0]
  expect tab.count(css(".kept-1 .pointer")) == 1 and tab.texts(css(".tag")) == ["1"]
}
