import test_tabs { css, wait }
import ./helpers { is_at, open_sample, point_to, press_at, rail, whole_tale, wind }

with test_tabs

test "the keys kick, pause, step and stand the ladder up" {
  tab = open_sample()
  for key in [",", ".", "p"] { tab.press(key) }
  expect tab.is_disabled("Stand up")
  tab.press("k")
  wait(300ms)
  tab.press("p")
  wind(tab, 60)
  for key in [".", ".", ","] { tab.press(key) }
  wait(1s)
  expect tab.value("Time") == "66"
  tab.press("s")
  expect is_at(rail(tab)[2], 0.0, 3.804)
}

test "holding K repeats the kick" {
  tab = open_sample()
  tab.key_down("k")
  for _ in 0..2 {
    wait(100ms)
    tab.key_repeat("k")
  }

  tab.key_up("k")
  expect whole_tale(tab).count(it => it.ends_with("A kick!")) == 3
}

test "a ladder that's kicked in the middle of a drag leaves the hand" {
  tab = open_sample()
  press_at(tab, 1.236, 0.0)
  point_to(tab, 2.0, 0.0)
  tab.press("k")
  point_to(tab, 1.0, 0.0)
  wait(2s)
  tab.pointer_up()
  expect rail(tab)[2].y < 0.01
    and tab.value("Lean") == "600"
    and tab.count(css("circle.chalk")) == 3
}

test "the help lists the keys, and they do nothing while it's open" {
  tab = open_sample()
  tab.click("Help")
  expect tab.is_visible("Step forward") and tab.is_visible("Keep a fall")
  expect tab.is_visible("Choose the kick's strength")
  tab.press("k")
  tab.click("Close")
  expect not tab.is_visible("Step forward") and tab.is_disabled("Time")
}

test "the help opens at its top, even where it doesn't all fit" {
  tab = open_sample()
  tab.resize(360, 600)
  tab.click("Help")
  wait(1s)
  expect tab.bounding_box(css("dialog h2")).y > 0.0
}
