import test_tabs { BrowserTab, becomes_true, css, wait }
import ./helpers { is_at, open_sample, point_to, press_at, rail, trace_of, wind }

with test_tabs

fn clock(tab: BrowserTab) -> Text { tab.texts(css(".clock")).join("") }

test "a kick brings the ladder down, clear of the wall, and each chalk follows its rung" {
  set_time_limit(120s)
  tab = open_sample()
  tab.click("Kick")
  wait(4s)
  [foot, knee, top] = rail(tab) else panic("a rail has three joints")
  expect top.x > 0.1 and is_at(top, top.x, 0.0) and is_at(foot, top.x + 4.0, 0.0)

  middle = trace_of(tab, "free", 5)
  expect is_at(middle[0], 0.618, 1.902) and middle.last() == knee
  expect tab.count(css(".free .trace")) == 3 and tab.count(css(".free .copy")) > 10
}

test "the two runs are kept apart, and a second fall replaces the first" {
  set_time_limit(120s)
  tab = open_sample()
  tab.click("Guide")
  wait(6s)
  guided = trace_of(tab, "guided", 8)
  tab.click("Kick")
  wait(4s)
  free = trace_of(tab, "free", 8)
  expect trace_of(tab, "guided", 8) == guided

  tab.click("Guide")
  wait(6s)
  expect trace_of(tab, "free", 8) == free and is_at(rail(tab)[2], 0.0, 3.804)
  tab.click("Kick")
  wait(4s)
  expect trace_of(tab, "free", 8) == free and tab.count(css(".trace")) == 6
}

test "the timeline winds the ladder and its traces back" {
  tab = open_sample()
  expect tab.is_disabled("Time") and tab.is_disabled("Play") and tab.is_disabled("Stand up")
  tab.click("Kick")
  wait(4s)
  wind(tab, 60)
  wait(1s)
  expect clock(tab) == "0.25 s" and trace_of(tab, "free", 5).size == 61
  expect trace_of(tab, "free", 5).last() == rail(tab)[1] and rail(tab)[2].y > 3.0

  tab.set_frame_rate(60)
  tab.click("Slow")
  tab.click("Play")
  wait(1s)
  tab.click("Pause")
  expect 116 <= trace_of(tab, "free", 5).size <= 122
}

test "Stand up keeps the free traces, and Wipe rubs out everything" {
  tab = open_sample()
  tab.click("Kick")
  wait(4s)
  tab.click("Stand up")
  expect is_at(rail(tab)[2], 0.0, 3.804) and tab.count(css(".free .trace")) == 3
  tab.click("Wipe")
  expect tab.count(css(".trace, .copy")) == 0 and clock(tab) == "0.00 s" and tab.is_disabled("Time")
}

test "a kick in the middle of Guide ends it" {
  tab = open_sample()
  tab.click("Guide")
  wait(1.5s)
  tab.click("Kick")
  wait(8s)
  tab.click("Stand up")
  expect 2.5 < rail(tab)[2].y < 3.75
}

test "a fallen ladder can be picked up and dragged" {
  tab = open_sample()
  tab.click("Kick")
  wait(4s)
  press_at(tab, rail(tab)[2].x, 0.0)
  point_to(tab, 0.5, 2.0)
  tab.pointer_up()
  expect is_at(rail(tab)[0], 3.464, 0.0) and is_at(rail(tab)[2], 0.0, 2.0)
}

test "the boot shows only during the kick, and dust only after a knock" {
  tab = open_sample()
  tab.click("Kick")
  wait(100ms)
  expect tab.count(css(".boot")) == 1 and tab.count(css(".dust")) == 0
  expect becomes_true(2s, () => tab.count(css(".dust")) > 0)
  expect tab.count(css(".boot")) == 0 and rail(tab)[2].y < 0.5
  wait(3s)
  expect tab.count(css(".dust")) == 0
}
