// When Guide is a change, which a new tab would get in place of another tab's kept falls.
import test_tabs { BrowserTab, becomes_true, css, open_tab, wait }
import ./helpers { click_each, kept_rows, open_lesson }

with test_tabs

// Two tabs on one lesson, with a fall kept in the first.
fn open_two(lesson: Str) -> (BrowserTab, BrowserTab) {
  (first, second) = (open_lesson(lesson), open_lesson(lesson))
  click_each(first, ["Kick", "Pause", "Keep"])
  (first, second)
}

fn close_and_open(tabs: [BrowserTab]) -> BrowserTab {
  for tab in tabs { tab.close() }
  open_tab("/")
}

fn guide_for(tab: BrowserTab, time: Duration) {
  tab.set_frame_rate(10)
  tab.click("Guide")
  wait(time)
}

test "a Guide that only goes over whole curves doesn't cost another tab's kept fall" {
  set_time_limit(120s)
  (first, second) = open_two("First kick")
  guide_for(second, 6s)
  expect second.is_enabled("Guide")
  expect kept_rows(close_and_open([first, second])).size == 1
}

test "one that draws new curves is a change" {
  set_time_limit(120s)
  (first, second) = open_two("The star")
  guide_for(second, 6s)
  third = close_and_open([first, second])
  expect kept_rows(third).is_empty() and third.count(css(".guided .trace")) == 5
}

test "so is one that's stopped at another lean, even by leaving the page" {
  set_time_limit(120s)
  (first, second) = open_two("First kick")
  guide_for(second, 1s)
  way = each("key", "reload", "close")
  if way == "key" { second.press("s") } else { second.hide() }
  lean = second.value("Lean")
  if way == "reload" { second.reload() }
  if way == "close" { second.close() }
  third = close_and_open([first])
  expect lean != "780" and third.value("Lean") == lean and kept_rows(third).is_empty()
}

test "a ladder that's added in the middle of a Guide stops it, and both are passed on" {
  tab = open_lesson("First kick")
  guide_for(tab, 1s)
  click_each(tab, ["Add a ladder", "Ladder A"])
  expect tab.is_enabled("Guide") and tab.value("Lean") != "780"
  other = open_tab("/")
  expect other.count(css(".ladder")) == 2 and other.value("Lean") == tab.value("Lean")
}

test "a tab that's opened in the middle of a Guide over whole curves gets the latest change" {
  set_time_limit(120s)
  (_, second) = open_two("First kick")
  guide_for(second, 1s)
  expect kept_rows(open_tab("/")).size == 1
  second.type("Kick strength", "30")
  third = open_tab("/")
  expect kept_rows(third).is_empty() and third.value("Kick strength") == "30"
}

test "a fall that's kept while another tab's Guide waits in the background outlasts both tabs" {
  set_time_limit(120s)
  (first, second) = (open_lesson("First kick"), open_lesson("First kick"))
  guide_for(second, 1s)
  second.hide()
  click_each(first, ["Kick", "Pause", "Keep"])
  if each(false, true) {
    second.show()
    wait(6s)
  }

  expect kept_rows(close_and_open([first, second])).size == 1
}

fn own_board(tab: BrowserTab) -> Text? { tab.stored(:session, "tab-board") }

// Each press is left to finish, after another tab has made the latest change.
test "any press is passed on to new tabs just if it ends with the board changed" {
  set_time_limit(120s)
  lesson = each("First kick", "Paint race")
  (tab, other) = (open_lesson(lesson), open_lesson("The arch"))
  tab.set_frame_rate(10)
  buttons = [
    "Guide", "Kick", "Slow", "Stand up", "Let go", "Guide", "Plain", "Left", "Left wall icy",
    "Ladder A", "Paint", "Whole star", "Sound", "Hinged", "Wipe", "Wipe", lesson,
  ]
  for i, button in buttons {
    other.type("Kick strength", "{10 + i}")
    before = own_board(tab)
    tab.click(button)
    expect becomes_true(8s, () => tab.is_enabled("Guide"))
    latest = if own_board(tab) == before { other } else { tab }
    expect tab.stored(:local, "board") == own_board(latest)
  }
}
