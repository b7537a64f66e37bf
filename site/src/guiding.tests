import test_tabs { css, wait }
import ./helpers { is_at, open_sample, point_to, press_at, rail, trace_of }

with test_tabs

test "dragging the foot slides the top down the wall, and each chalk draws its ellipse" {
  tab = open_sample()
  tab.click("Wipe")
  expect tab.count(css(".trace")) == 0 and tab.count(css(".copy")) == 0
  press_at(tab, 1.236, 0.0)
  point_to(tab, 3.464, 0.4)
  tab.pointer_up()
  point_to(tab, 2.0, 0.0)
  expect is_at(rail(tab)[0], 3.464, 0.0) and is_at(rail(tab)[2], 0.0, 2.0)

  // It has gone from 72 degrees to 30, with a point at each degree and a copy at each 2.5.
  expect tab.count(css(".guided .trace")) == 3 and tab.count(css(".guided .copy")) == 17
  expect trace_of(tab, "guided", 5).size == 43
  expect trace_of(tab, "guided", 5).all(it => it.length().is_near(2.0, 0.002))
  expect trace_of(tab, "guided", 8).all(it => (it.x / 0.8).hypot(it.y / 3.2).is_near(1.0, 0.002))
}

test "a drag that leaves the room stops with the ladder flat" {
  tab = open_sample()
  press_at(tab, 1.236, 0.0)
  point_to(tab, 8.55, 1.0)
  expect is_at(rail(tab)[0], 4.0, 0.0) and is_at(rail(tab)[2], 0.0, 0.0)
}

test "Guide draws the whole astroid, and puts the ladder back" {
  tab = open_sample()
  tab.click("Wipe")
  tab.click("Guide")
  wait(6s)
  astroid = helpers.points(tab, ".astroid")
  expect is_at(astroid[0], 4.0, 0.0)
    and is_at(astroid[45], 1.414, 1.414)
    and is_at(astroid[90], 0.0, 4.0)
  expect is_at(rail(tab)[0], 1.236, 0.0) and not tab.is_disabled("Guide")
}

test "a ladder that's grabbed off center moves as far as the hand does" {
  tab = open_sample()
  press_at(tab, 1.436, 0.0)
  point_to(tab, 2.2, 0.0)
  expect is_at(rail(tab)[0], 2.0, 0.0)
}
