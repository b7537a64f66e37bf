// With two ladders up, everything that's drawn or said has to belong to the right one.
import test_tabs { BrowserTab, css, wait }
import vectors { Vec2 }
import ./helpers { is_at, open_scene, point_to, points, press_at, rail, trace_of, wind }
import ./rules/scene { Ladder, Room }

with test_tabs

// A stands if it's let go. B is three meters long, leans on the right wall, and would slip.
fn open_pair() -> BrowserTab {
  open_scene(Room { floor: 20 }, [
    Ladder { lean: 800, chalks: Set.of([5]) },
    Ladder { side: :right, length: 300, lean: 600, chalks: Set.of([2, 5]) },
  ])
}

fn copy_of(tab: BrowserTab, run: Str, which: Str) -> List<Vec2<F64>> {
  points(tab, "#marks-1 .{run} .copy:nth-{which}(1 of .copy)")
}

test "dragging the second ladder draws its own curves, from its own corner, and leaves the first" {
  tab = open_pair()
  press_at(tab, 6.5, 0.0)
  point_to(tab, 5.402, 0.0)
  tab.pointer_up()
  expect is_at(rail(tab, 1)[2], 8.0, 1.5) and is_at(rail(tab, 0)[2], 0.0, 3.939)
  expect tab.count(css("#marks-0 .trace")) == 0 and tab.count(css("#marks-1 .guided .trace")) == 2

  // Rung 2 has gone from 60 degrees to 30, on an ellipse whose half axes are 2.4 and 0.6 meters.
  low = trace_of(tab, "guided", 2, index: 1)
  expect low.size == 31 and is_at(low[0], 5.922, 0.3) and is_at(low[30], 6.8, 0.520)
  expect is_at(copy_of(tab, "guided", "child")[0], 5.402, 0.0)
  expect is_at(points(tab, "#marks-1 .astroid")[15], 6.939, 1.061)
}

test "Guide takes every ladder through all of its curve, and a new length redraws it" {
  tab = open_pair()
  tab.click("Guide")
  wait(400ms)
  expect 2.65 < rail(tab, 1)[2].y < 2.99
  wait(6s)
  expect trace_of(tab, "guided", 5, index: 0).size == 91
  expect trace_of(tab, "guided", 5, index: 1).size == 91

  tab.click("Ladder B")
  tab.type("Length", "250")
  expect trace_of(tab, "guided", 5, index: 0).all(it => it.length().is_near(2.0, 0.002))
  expect trace_of(tab, "guided", 5, index: 1)
    .all(it => (it.x - 8.0).hypot(it.y).is_near(1.25, 0.002))
}

test "each ladder's free marks follow it, and wind back with it" {
  tab = open_pair()
  tab.click("Let go")
  wait(3s)
  expect trace_of(tab, "free", 5, index: 0).all(it => is_at(it, 0.347, 1.970))
  middle = trace_of(tab, "free", 5, index: 1)
  expect is_at(middle[0], 7.25, 1.299)
    and middle.last() == rail(tab, 1)[1]
    and rail(tab, 1)[1].y == 0.0
  expect tab.count(css("#marks-0 .free .trace")) == 1
    and tab.count(css("#marks-1 .free .trace")) == 2
  expect is_at(copy_of(tab, "free", "child")[2], 8.0, 2.598)
  expect copy_of(tab, "free", "last-child")[2].y < 0.3

  wind(tab, 120)
  expect (copy_of(tab, "free", "last-child")[2] - rail(tab, 1)[2]).length() < 0.18
  expect rail(tab, 1)[2].y > 1.5
}

test "the forecast and the foot's card are about the selected ladder" {
  // A weighs 117.7 newtons, and its wall pushes with 10.4.
  tab = open_pair()
  expect tab.has_text(css(".lead"), "Let go, it would stay put.")
  expect tab.texts(css(".foot dd")) == ["118 N", "24 N", "10 N"]

  tab.click("Ladder B")
  expect tab.has_text(css(".lead"), "Let go, its foot would slip.")
  expect tab.is_visible("That isn't enough to stop it, so it slips.")
}

test "a second kick comes at the moment that's shown, and keeps the traces up to there" {
  tab = open_pair()
  tab.click("Let go")
  wait(3s)
  wind(tab, 48)
  before = trace_of(tab, "free", 5, index: 1)
  tab.click("Kick")
  wait(100ms)
  expect tab.count(css(".boot")) == 2
  wait(4s)
  expect before.size == 49 and trace_of(tab, "free", 5, index: 1)[..49] == before
  expect rail(tab, 0)[0].x > 1.0
}
