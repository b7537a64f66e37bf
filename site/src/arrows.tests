// Whether the force arrows can be read, as Chromium lays them out.
import test_tabs { BrowserTab, css, open_tab, wait }
import ./helpers { open_scene }
import ./rules/scene { Ladder, Room }

with test_tabs

fn expect_on_board(tab: BrowserTab) {
  board = tab.bounding_box(css(".blackboard"))
  boxes = tab.bounding_boxes(css(".forces :is(path, text)"))
  expect boxes.size >= 3
  for box in boxes {
    expect board.x <= box.x and box.x + box.width <= board.x + board.width
    expect board.y <= box.y and box.y + box.height <= board.y + board.height
  }
}

fn expect_labels_apart(tab: BrowserTab) {
  boxes = tab.bounding_boxes(css(".forces text"))
  for i, box in boxes { expect not boxes[..i].any(other => other.overlaps(box)) }
}

test "a fallen ladder's weight can be read, beside the floor's pushes" {
  tab = open_tab("/")
  tab.set_frame_rate(20)
  tab.click("Forces")
  tab.click("Kick")
  wait(4s)
  expect tab.texts(css(".forces text")) == ["231 N", "135 N", "96 N"]
  expect_on_board(tab)
  expect_labels_apart(tab)
}

test "the arch ends with its foot and top together, and each has labels of its own" {
  tab = open_tab("/")
  tab.set_frame_rate(20)
  tab.click("The arch")
  tab.click("Let go")
  tab.click("Left wall icy")
  wait(5s)
  expect tab.is_visible("It comes to rest.") and tab.count(css("[data-face=floor] .push")) == 2
  expect_labels_apart(tab)
  expect_on_board(tab)
}

test "any ladder's arrows can be read all through its fall, in any view" (
  ladder: Ladder,
  room: Room,
  is_kicked: Bool,
  is_starry: Bool,
  is_phone: Bool,
) {
  set_time_limit(120s)
  tab = open_scene(room, [ladder])
  tab.set_reduced_motion(true)
  if is_phone { tab.resize(360, 740) }
  if is_starry { tab.click("Whole star") }
  tab.click("Forces")
  expect_on_board(tab)
  tab.click(if is_kicked { "Kick" } else { "Let go" })
  last = (tab.attribute("Time", "max") else "").to_int() else panic("it has no end")
  for frame in [last / 16, last / 8, last / 4, last / 2, last] {
    tab.type("Time", "{frame}")
    expect_on_board(tab)
  }

  expect_labels_apart(tab)
}
