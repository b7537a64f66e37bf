// Things that go wrong in a classroom.
import test_tabs { css, open_blank_tab, open_tab, role, wait }
import ./helpers { commentary, is_at, open_sample, open_scene, point_to, press_at, rail, wind }
import ./rules/scene { Ladder, Room, Rung }

with test_tabs

test "a finger can drag the ladder on a phone, where nothing spills off the screen" {
  tab = open_blank_tab()
  tab.add_touch_screen()
  tab.resize(360, 740)
  tab.visit("/")
  board = role(:img, "The blackboard")
  tab.finger_down(board, 936.0, 0.0)
  tab.finger_move(board, 2250.0, 0.0)
  tab.finger_up()
  expect rail(tab)[0].x.is_near(2.25, 0.03)
  expect not tab.overflows_horizontally(css("html"))
}

test "a ladder that's removed in the middle of a drag isn't dragged any more" {
  tab = open_sample()
  tab.click("Add a ladder")
  press_at(tab, rail(tab, 1)[0].x, 0.0)
  tab.press_in("Remove this ladder", "enter")
  point_to(tab, 5.0, 0.0)
  tab.pointer_up()
  expect tab.count(css(".ladder")) == 1 and is_at(rail(tab)[0], 1.236, 0.0)
}

test "only the latest removal offers an Undo" {
  tab = open_sample()
  for _ in 0..2 { tab.click("Add a ladder") }
  for _ in 0..2 { tab.click("Remove this ladder") }
  wait(1s)
  tab.click("Undo")
  expect tab.count(css(".ladder")) == 2
}

test "a double click on Remove this ladder removes two" {
  tab = open_sample()
  for _ in 0..2 { tab.click("Add a ladder") }
  tab.double_click("Remove this ladder")
  expect tab.count(css(".ladder")) == 1
}

test "undoing a removal doesn't lose what's been done since" {
  tab = open_sample()
  tab.click("Add a ladder")
  tab.click("Remove this ladder")
  tab.type("Floor friction", "37")
  tab.click("Undo")
  wait(1s)
  expect tab.count(css(".ladder")) == 2 and tab.is_visible("Your later changes were undone too.")
  tab.click("Undo")
  expect tab.count(css(".ladder")) == 1 and tab.value("Floor friction") == "37"
}

test "whatever replaces a board of her own offers it back, even an Undo" {
  tab = open_scene(Room { floor: 20 }, [Ladder {}, Ladder { side: :right }])
  first = tab.stored(:local, "board")
  tab.click(each("The arch", "Remove this ladder"))
  work = each("", "Chalk on rung 1", "Right wall rough", "Add a ladder")
  if not work.is_empty() { tab.click(work) }
  wait(1s)
  second = tab.stored(:local, "board")

  tab.click("Undo")
  wait(1s)
  expect tab.stored(:local, "board") == first and tab.is_visible("Undo") == not work.is_empty()
  if work.is_empty() { return }
  tab.click("Undo")
  wait(1s)
  expect tab.stored(:local, "board") == second
}

test "a ladder that's let go flat or upright on ice just stays there" {
  tab = open_sample()
  tab.click("Floor icy")
  tab.type("Lean", each("0", "900"))
  before = rail(tab)
  tab.click("Let go")
  wait(1s)
  expect rail(tab) == before and commentary(tab) == ["0.00 s It stays put."]
}

test "a second tab doesn't disturb the first one's board" {
  first = open_tab("/")
  second = open_tab("/")
  second.click("Paint race")
  first.click("Hinged")
  expect first.count(css(".ladder")) == 1 and second.count(css(".hinge")) == 0
}

// The usual time limit is what this tests, so it mustn't be given a longer one.
test "the page doesn't freeze on a ladder that folds up in the far corner" {
  cans: Set<Rung> = Set.of([0, 10])
  ladder = Ladder { length: 250, is_hinged: true, bend: 43, lean: 438, cans, can_mass: 40 }
  tab = open_scene(Room { left_wall: 33, right_wall: 9 }, [ladder])
  tab.click("Kick")
  wind(tab, 2400)
  expect is_at(rail(tab)[0], 8.0, 0.0) and is_at(rail(tab)[1], 8.0, 1.25)
}

test "random pressing never breaks the page" {
  set_time_limit(240s)
  tab = open_sample()
  expect tab.run_random_steps(150) succeeds
}
