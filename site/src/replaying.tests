// Playing a kept fall again.
import test_tabs { css, wait }
import ./helpers {
  click_each, commentary, is_at, keep_from, kept_rows, kept_traces, lesson_of, open_lesson, rail,
  refusal, ticks, trace_of, wind,
}

with test_tabs

test "Replay puts back the ladder as it was let go, and Undo brings back her own" {
  tab = open_lesson("First kick")
  tab.click("Kick")
  wind(tab, 120)
  tab.click("Stand up")
  tab.type("Lean", "500")
  click_each(tab, ["Chalk on the top", "Keep", "Chalk on rung 2", "Hinged", "Right"])
  rows = kept_rows(tab)

  tab.click("Replay fall 1")
  expect tab.count(css(".hinge")) == 0 and tab.count(css("circle.chalk")) == 5
  expect tab.value("Lean") == "780" and tab.value("Time") == "0" and is_at(rail(tab)[2], 0.0, 4.402)
  wait(200ms)
  expect commentary(tab).has("0.00 s A kick!") and tab.count(css(".free .trace")) == 5
  expect kept_traces(tab)[0] == 0 and ticks(tab) == [true]

  tab.click("Undo")
  expect tab.count(css(".hinge")) == 1 and tab.value("Lean") == "500" and rail(tab)[2].x == 8.0
  expect kept_rows(tab) == rows and kept_traces(tab)[0] == 5
}

test "after another lesson and a reload, Replay gives the same fall, with its kick" {
  tab = open_lesson("Two thirds")
  click_each(tab, ["Let go", "Keep"])
  wind(tab, 120)
  click_each(tab, ["Kick", "Keep"])
  wind(tab, 760)
  (rows, path) = (kept_rows(tab), trace_of(tab, "free", 10))
  tab.click("The arch")
  tab.reload()
  expect kept_rows(tab) == rows and ticks(tab) == [false, false]

  tab.click("Replay fall 2")
  expect lesson_of(tab) == "Two thirds" and not tab.is_visible("Undo")
  wind(tab, 760)
  told = commentary(tab)
  expect told.has("0.50 s A kick!") and told.last() == "3.04 s It comes to rest."
  expect trace_of(tab, "free", 10) == path
  expect refusal(tab) == "This is already kept as fall 2." and ticks(tab) == [false, false]
}

test "Replay brings back the guided curves that a fall was kept with" {
  tab = open_lesson("The star")
  tab.click("Let go")
  tab.type("Lean", "400")
  tab.click("Keep")
  curve = trace_of(tab, "guided", 5)
  click_each(tab, ["Wipe", "Guide", "Replay fall 1"])
  wait(500ms)
  expect curve.size == 21 and trace_of(tab, "guided", 5) == curve and tab.value("Lean") == "600"
}

test "a Replay that loses nothing offers no Undo" {
  tab = open_lesson("Two thirds")
  keep_from(tab, 600)
  tab.click("Replay fall 1")
  expect not tab.is_visible("Undo")
  tab.click("Floor rough")
  tab.click("Replay fall 1")
  expect tab.is_visible("Undo")
}

test "undoing a lesson neither ticks a fall again nor takes one away" {
  tab = open_lesson("Two thirds")
  keep_from(tab, 600)
  click_each(tab, ["First kick", "Kick", "Keep", "Undo"])
  expect lesson_of(tab) == "Two thirds" and ticks(tab) == [false, true]
}

test "on a phone, Replay brings the board back into view" {
  tab = open_lesson("Two thirds")
  tab.resize(390, 700)
  click_each(tab, ["Let go", "Keep", "See the kept falls"])
  wait(200ms)
  expect tab.bounding_box(css(".blackboard")).y < -500.0
  tab.click("Replay fall 1")
  wait(200ms)
  expect 0.0 <= tab.bounding_box(css(".blackboard")).y < 400.0
}
