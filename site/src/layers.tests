import test_tabs { css, open_tab, wait }
import ./helpers { is_at, open_sample, open_scene, point_to, points, press_at, rail }
import ./rules/scene { Ladder, Room, Sweep }

with test_tabs

test "the arrows show the textbook's forces, and point the right way on the right wall" {
  // 22 kilograms weigh 216 newtons, and act 15/22 of the way up. The cotangent is 0.577.
  tab = open_scene(Room { floor: 60 }, [Ladder { side: :right, lean: 600, cans: Set.of([9]) }])
  tab.click("Forces")
  expect tab.texts(css(".forces .weight text")) == ["216 N"]
  expect tab.texts(css("[data-face=floor] text")) == ["216 N", "85 N"]
  expect tab.texts(css("[data-face=wall] text")) == ["85 N"]
  expect is_at(points(tab, ".weight .shaft")[0], 7.364, 2.362)
  expect is_at(points(tab, "[data-face=wall] .push .shaft")[1], 7.567, 3.464)
  expect is_at(points(tab, "[data-face=floor] .friction .shaft")[1], 6.433, 0.0)
}

test "each layer can be hidden by itself, and loses nothing" {
  set_time_limit(120s)
  tab = open_tab("/")
  tab.click("Forces")
  tab.click("Kick")
  wait(4s)
  layers = [
    ("Guided", ".guided .trace"), ("Free", ".free .trace"), ("Copies", ".copy"),
    ("Forces", ".forces"),
  ]
  for (label, hidden) in layers {
    tab.click(label)
    for (_, selector) in layers {
      expect (tab.count(css(selector)) == 0) == (selector == hidden)
    }

    tab.click(label)
  }
}

test "the whole star mirrors the marks, and the ladder can still be dragged" {
  tab = open_sample()
  expect tab.count(css("svg.blackboard use")) == 0
  tab.click("Whole star")
  wait(1s)
  expect tab.count(css("svg.blackboard use")) == 3

  // The corner is now at (4, 2.2), and everything is 0.56 of its size.
  press_at(tab, 4.0 + 1.236 * 0.56, 2.2)
  point_to(tab, 4.0 + 3.464 * 0.56, 2.2)
  tab.pointer_up()
  expect is_at(rail(tab)[2], 0.0, 2.0)
}

test "a ladder on the right wall is mirrored about its own corner" {
  tab = open_scene(Room {}, [Ladder { side: :right, sweep: Sweep { low: 0, high: 900 } }])
  tab.click("Whole star")
  wait(1s)
  drawn = tab.bounding_box(css("#marks-0"))
  opposite = tab.bounding_box(css(".blackboard use:last-of-type"))
  expect (opposite.x - drawn.x).is_near(drawn.width, 3.0)
    and (opposite.y - drawn.y).is_near(drawn.height, 3.0)
}
