// Taking a kept fall away, and getting it back.
import test_tabs { BrowserTab, wait }
import ./helpers {
  click_each, keep_from, kept_rows, kept_traces, lesson_of, open_lesson, refusal, ticks,
}

with test_tabs

fn kept_leans(tab: BrowserTab) -> Text {
  kept_rows(tab).map(row => "{row[0]}: {row[2]}").join(", ")
}

fn open_with(leans: [Int]) -> BrowserTab {
  tab = open_lesson("Two thirds")
  for lean in leans { keep_from(tab, lean) }

  tab.click("Stand up")
  tab
}

test "Undo brings back only the removed fall, until another takes its number" {
  tab = open_with([800, 700, 600, 500, 400, 300])
  tab.type("Lean", "200")
  tab.click("Let go")
  expect refusal(tab) == "Six are kept. Remove one first."
  rows = kept_rows(tab)

  tab.click("Remove fall 2")
  expect kept_traces(tab) == [2, 0, 2, 2, 2, 2] and refusal(tab) is none
  tab.type("Lean", "250")
  tab.click("Undo")
  expect kept_rows(tab) == rows and rows[1][2] == "70.0°" and tab.value("Lean") == "250"

  click_each(tab, ["Remove fall 2", "Let go"])
  expect tab.is_visible("Undo")
  tab.click("Keep")
  expect kept_leans(tab) == "1: 80.0°, 2: 25.0°, 3: 60.0°, 4: 50.0°, 5: 40.0°, 6: 30.0°"
  expect not tab.is_visible("Undo")
}

test "the offer ends when another fall is kept, even under another number" {
  tab = open_with([800, 700])
  click_each(tab, ["Remove fall 1", "Remove fall 2"])
  expect not tab.is_visible("Kept falls") and tab.is_visible("Fall 2 was removed.")
  keep_from(tab, 500)
  expect kept_leans(tab) == "1: 50.0°" and not tab.is_visible("Undo")
}

test "a fall comes back with the tick that it had" {
  tab = open_with([800, 700])
  click_each(tab, ["Draw fall 1", "Remove fall 1", "Undo"])
  expect ticks(tab) == [false, true]
}

test "only the latest loss offers Undo, and each Undo leaves the other loss alone" {
  tab = open_with([800, 700])
  click_each(tab, ["Remove fall 1", "The arch"])
  wait(1s)
  tab.click("Undo")
  expect kept_leans(tab) == "2: 70.0°" and lesson_of(tab) == "Two thirds"

  click_each(tab, ["The arch", "Remove fall 2"])
  wait(1s)
  tab.click("Undo")
  expect kept_leans(tab) == "2: 70.0°" and lesson_of(tab) == "The arch"
}

test "a double click on Remove takes just one fall, and its Undo lasts ten seconds" {
  tab = open_with([750, 600])
  tab.double_click("Remove fall 1")
  expect kept_leans(tab) == "2: 60.0°"
  wait(9s)
  expect tab.is_visible("Undo")
  wait(2s)
  expect not tab.is_visible("Undo")
}
