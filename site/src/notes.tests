import test_tabs { BrowserTab, css, open_tab, wait }
import ./helpers { click_each, kept_figures, open_scene, points, rail, whole_tale }
import ./rules/scene { Ladder, Room }

with test_tabs

fn told(tab: BrowserTab) -> List<Text> { tab.texts(css(".notes li > :last-child")) }

test "the forecast says whether a held ladder would stand, and what floor it needs" {
  tab = open_scene(Room { floor: 29 }, [Ladder { lean: 600 }])
  expect tab.texts(css(".lead, .need")) == [
    "Held at 60.0°. Let go, it would stay put.",
    "It needs a floor with μ ≥ 0.29, and this one has 0.29.",
  ]

  // Half the cotangent of 50 degrees is 0.4195.
  tab.type("Lean", "500")
  expect tab.texts(css(".lead, .need")) == [
    "Held at 50.0°. Let go, its foot would slip.",
    "It needs a floor with μ ≥ 0.42, and this one has 0.29.",
  ]
  tab.type("Lean", "200")
  expect tab.is_visible("Even the roughest floor here wouldn't hold it.")
}

test "a fall on ice is told as it happens, and the parting is marked on the wall" {
  tab = open_scene(Room {}, [Ladder { lean: 650 }])
  tab.click("Let go")
  wait(200ms)
  expect told(tab) == ["The foot slips."] and tab.count(css("g.parting")) == 0
  wait(6s)
  expect told(tab) == [
    "The foot slips.",
    "It leaves the wall 2.42 m up, at 67% of its starting height.",
    "It hits the floor at 9.8 m/s.",
    "It comes to rest.",
  ]
  expect points(tab, ".parting .pose")[2].y.is_near(2.42, 0.02)
}

test "a ladder that a rough floor has saved is kicked again from where it stopped" {
  tab = open_scene(Room { floor: 60 }, [Ladder {}])
  tab.click("Let go")
  wait(1s)
  expect told(tab) == ["It stays put."]
  tab.click("Kick")
  wait(2s)
  expect told(tab) == ["A kick!", "The foot slips.", "It comes to rest."]
  tab.click("Kick")
  wait(3s)
  expect told(tab)[..3] == ["A kick!", "The foot slips.", "A kick!"] and rail(tab)[2].y < 0.01
}

test "in the paint race, each ladder's landing is told under its own letter" {
  set_time_limit(120s)
  tab = open_tab("/")
  tab.click("Paint race")
  tab.click("Let go")
  wait(3s)
  expect told(tab).filter(it => it.contains("hits the floor")).map(it => it.first_bytes(2))
    == ["A:", "B:"]
}

test "a top that stands against its wall isn't said to leave until it comes away" {
  ladder = Ladder { is_hinged: true, lean: 650, cans: Set.of([1]), can_mass: 20 }
  tab = open_scene(Room { floor: 70 }, [ladder])
  tab.click("Let go")
  tab.type("Time", "720")
  so_far = tab.texts(css(".notes li"))
  expect so_far.any(it => it.starts_with("0.72 s It leaves the wall 3.65 m up"))
  expect so_far.last() == "1.18 s It falls back on the wall."
  tab.type("Time", "929")
  expect tab.texts(css(".notes li")) == so_far
  tab.type("Time", "930")
  expect tab.texts(css(".notes li"))[so_far.size].starts_with("3.88 s It leaves the wall 3.12 m up")
  expect whole_tale(tab).any(it => it.starts_with("7.00 s It hits the floor"))
}

test "the mark and the kept row go with that leaving" {
  ladder = Ladder { is_hinged: true, lean: 900, cans: Set.of([4]), can_mass: 40 }
  tab = open_scene(Room { left_wall: 60, floor: 30 }, [ladder])
  click_each(tab, ["Kick", "Keep"])
  expect kept_figures(tab)[0].contains(", 2.64 s, 3.89 m, ")
  tab.type("Time", "600")
  expect tab.count(css("g.parting")) == 0
  expect whole_tale(tab).any(it => it.starts_with("2.64 s It leaves the wall 3.89 m up"))

  // The mark is drawn to the millimeter, with the top just coming away.
  top = points(tab, ".parting .pose")[2]
  expect (top.x, top.y) == (0.001, 3.885)
}
