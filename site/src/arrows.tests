// Whether the force arrows can be read, as Chromium lays them out.
import test_tabs { BrowserTab, css, open_tab, wait }

with test_tabs

fn expect_on_board(tab: BrowserTab) {
  board = tab.bounding_box(css(".blackboard"))
  boxes = tab.bounding_boxes(css(".forces :is(path, text)"))
  expect boxes.size >= 3
  for box in boxes {
    expect board.x <= box.x and box.x + box.width <= board.x + board.width
    expect board.y <= box.y and box.y + box.height <= board.y + board.height
  }
}

fn expect_labels_apart(tab: BrowserTab) {
  boxes = tab.bounding_boxes(css(".forces text"))
  for i, box in boxes { expect not boxes[..i].any(other => other.overlaps(box)) }
}

test "a fallen ladder's weight can be read, beside the floor's pushes" {
  tab = open_tab("/")
  tab.set_frame_rate(20)
  tab.click("Forces")
  tab.click("Kick")
  wait(4s)
  expect tab.texts(css(".forces text")) == ["231 N", "135 N", "96 N"]
  expect_on_board(tab)
  expect_labels_apart(tab)
}

test "the arch ends with its foot and top together, and each has labels of its own" {
  tab = open_tab("/")
  tab.set_frame_rate(20)
  tab.click("The arch")
  tab.click("Let go")
  tab.click("Left wall icy")
  wait(5s)
  expect tab.is_visible("It comes to rest.") and tab.count(css("[data-face=floor] .push")) == 2
  expect_labels_apart(tab)
  expect_on_board(tab)
}
