// Whether the force arrows can be read, as Chromium lays them out.
import test_tabs { BrowserTab, css, open_tab, wait }
import ./helpers { commentary, last_moment, open_lesson, open_scene, wind }
import ./rules/scene { Ladder, Room }

with test_tabs

fn expect_on_board(tab: BrowserTab) {
  board = tab.bounding_box(css(".blackboard"))
  boxes = tab.bounding_boxes(css(".forces :is(path, text)"))
  expect boxes.size >= 3
  for box in boxes {
    expect board.x <= box.x and box.x + box.width <= board.x + board.width
    expect board.y <= box.y and box.y + box.height <= board.y + board.height
  }
}

fn expect_labels_apart(tab: BrowserTab) {
  boxes = tab.bounding_boxes(css(".forces text"))
  for i, box in boxes { expect not boxes[..i].any(other => other.overlaps(box)) }
}

test "a fallen ladder's weight can be read, beside the floor's pushes" {
  tab = open_lesson("First kick")
  tab.click("Forces")
  tab.click("Kick")
  wait(4s)
  expect tab.texts(css(".forces text")) == ["231 N", "135 N", "96 N"]
  expect_on_board(tab)
  expect_labels_apart(tab)
}

test "the arch ends with its foot and top together, and each has labels of its own" {
  tab = open_lesson("The arch")
  tab.click("Let go")
  tab.click("Left wall icy")
  wait(5s)
  expect commentary(tab).last() == "2.62 s It comes to rest."
  expect tab.count(css("[data-face=floor] .push")) == 2
  expect_labels_apart(tab)
  expect_on_board(tab)
}

// Each of these drives an arrow toward a different edge of the board.
const hard_scenes: List<(Ladder, Room)> = [
  (Ladder { length: 450, lean: 780 }, Room { floor: 5, right_wall: 90 }),
  (Ladder { length: 450, lean: 880, cans: Set.of([10]) }, Room { left_wall: 90, floor: 90 }),
  (
    Ladder { side: :right, is_hinged: true, bend: 90, lean: 900 },
    Room { floor: 90, right_wall: 90 },
  ),
  (
    Ladder { side: :right, is_hinged: true, lean: 600, cans: Set.of([4, 5, 6]), can_mass: 40 },
    Room { floor: 20, right_wall: 30 },
  ),
]

test "the arrows can be read all through a fall, on any screen and in either view" {
  set_time_limit(120s)
  (ladder, room) = hard_scenes[each(0..hard_scenes.size)]
  tab = open_scene(room, [ladder])
  tab.set_reduced_motion(true)
  if each(false, true) { tab.resize(360, 740) }
  if each(false, true) { tab.click("Whole star") }
  tab.click("Forces")
  expect_on_board(tab)
  tab.click("Kick")
  last = last_moment(tab)
  for frame in [last / 16, last / 8, last / 4, last / 2, last] {
    wind(tab, frame)
    expect_on_board(tab)
  }

  expect_labels_apart(tab)
}

test "the labels grow when the window is narrowed to a phone's" {
  tab = open_scene(Room { floor: 60 }, [Ladder {}])
  tab.click("Forces")
  wide = label_share(tab)
  tab.resize(600, 740)
  wait(100ms)
  expect (label_share(tab) / wide).is_near(1.7, 0.05)
}

fn label_share(tab: BrowserTab) -> F64 {
  tab.bounding_box(css(".weight text")).width / tab.bounding_box(css(".blackboard")).width
}
