import test_tabs { BrowserTab, css, open_tab, wait }
import ./helpers {
  click_each, commentary, kept_figures, kick_at, open_lesson, open_scene, points, rail, whole_tale,
  wind,
}
import ./rules/scene { Ladder, Room }

with test_tabs

test "the forecast says whether a held ladder would stand, and what floor it needs" {
  tab = open_scene(Room { floor: 29 }, [Ladder { lean: 600 }])
  expect tab.texts(css(".lead, .need")) == [
    "Held at 60.0°. Let go, it would stay put.",
    "It needs a floor with μ ≥ 0.29, and this one has 0.29.",
  ]

  // Half the cotangent of 50 degrees is 0.4195.
  tab.type("Lean", "500")
  expect tab.texts(css(".lead, .need")) == [
    "Held at 50.0°. Let go, its foot would slip.",
    "It needs a floor with μ ≥ 0.42, and this one has 0.29.",
  ]
  tab.type("Lean", "200")
  expect tab.is_visible("Even the roughest floor here wouldn't hold it.")
}

test "an upright ladder needs no friction, and an arch on an icy wall falls on any floor" {
  tab = open_lesson("Two thirds")
  tab.type("Lean", "900")
  expect tab.texts(css(".need")) == ["It needs no friction from the floor."]

  tab.click("Hinged")
  tab.type("Bend", "50")
  tab.type("Lean", "600")
  tab.type("Floor friction", "90")
  expect tab.texts(css(".lead, .need"))
    == ["Held at 60.0°. Let go, it would fall.", "Even the roughest floor here wouldn't hold it."]
}

test "a fall on ice is told as it happens, and the leaving is marked on the wall" {
  tab = open_scene(Room {}, [Ladder { lean: 650 }])
  tab.click("Let go")
  wait(200ms)
  expect commentary(tab) == ["0.00 s The foot slips."] and tab.count(css("g.leaving")) == 0
  wait(6s)
  expect commentary(tab) == [
    "0.00 s The foot slips.",
    "0.74 s It leaves the wall 2.42 m up, at 67% of its starting height.",
    "1.07 s It hits the floor at 9.8 m/s.",
    "3.18 s It comes to rest.",
  ]
  expect points(tab, ".leaving .pose")[2].y.is_near(2.42, 0.02)
}

test "a ladder that a rough floor has saved is kicked again from where it stopped" {
  tab = open_scene(Room { floor: 60 }, [Ladder {}])
  tab.click("Let go")
  wait(1s)
  expect commentary(tab) == ["0.00 s It stays put."]
  tab.click("Kick")
  wait(2s)
  expect commentary(tab) == ["0.25 s A kick!", "0.25 s The foot slips.", "0.79 s It comes to rest."]
  tab.click("Kick")
  wait(3s)
  expect commentary(tab)[..3] == ["0.25 s A kick!", "0.25 s The foot slips.", "1.04 s A kick!"]
  expect rail(tab)[2].y < 0.01
}

test "in the paint race, each ladder's landing is told under its own letter" {
  set_time_limit(120s)
  tab = open_lesson("Paint race")
  tab.click("Let go")
  wait(3s)
  expect commentary(tab).filter(it => it.contains("hits the floor")).map(it => it.first_bytes(9))
    == ["0.91 s A:", "1.80 s B:"]
}

test "a top that stands against its wall isn't said to leave until it comes away" {
  ladder = Ladder { is_hinged: true, lean: 650, cans: Set.of([1]), can_mass: 20 }
  tab = open_scene(Room { floor: 70 }, [ladder])
  tab.click("Let go")
  wind(tab, 720)
  so_far = commentary(tab)
  expect so_far.any(it => it.starts_with("0.72 s It leaves the wall 3.65 m up"))
  expect so_far.last() == "1.18 s It falls back on the wall."
  wind(tab, 929)
  expect commentary(tab) == so_far
  wind(tab, 930)
  expect commentary(tab)[so_far.size].starts_with("3.88 s It leaves the wall 3.12 m up")
  expect whole_tale(tab).any(it => it.starts_with("7.00 s It hits the floor"))
}

test "the mark and the kept row go with that leaving" {
  ladder = Ladder { is_hinged: true, lean: 900, cans: Set.of([4]), can_mass: 40 }
  tab = open_scene(Room { left_wall: 60, floor: 30 }, [ladder])
  click_each(tab, ["Kick", "Keep"])
  expect kept_figures(tab)[0].contains(", 2.64 s, 3.89 m, ")
  wind(tab, 600)
  expect tab.count(css("g.leaving")) == 0
  expect whole_tale(tab).any(it => it.starts_with("2.64 s It leaves the wall 3.89 m up"))

  // The mark is drawn to the millimeter, with the top just coming away.
  top = points(tab, ".leaving .pose")[2]
  expect (top.x, top.y) == (0.001, 3.885)
}

test "a ladder that's still gliding after ten seconds is said to be" {
  tab = open_lesson("Two thirds")
  tab.type("Lean", "30")
  tab.click("Let go")
  told = whole_tale(tab)
  expect told.has("0.17 s It hits the floor at 2.5 m/s.")
  expect told.last() == "10.00 s It's still moving when the recording ends."
}

test "a foot that skips along the floor without sliding isn't said to slip" {
  tab = open_lesson("Two thirds")
  tab.click("Hinged")
  tab.type("Lean", "470")
  tab.type("Left wall friction", "60")
  tab.type("Floor friction", "80")
  expect rail(tab)[0].x.is_near(2.66, 0.005)
  kick_at(tab, 72)
  told = whole_tale(tab)
  expect told.has("0.47 s It hits the floor at 6.1 m/s.") and rail(tab)[0].x.is_near(3.62, 0.005)
  expect not told.any(it => it.ends_with("The foot slips."))
}

test "only the latest seven lines are shown" {
  tab = open_scene(Room { floor: 40 }, [
    Ladder { lean: 700 },
    Ladder { side: :right, length: 350, lean: 700 },
    Ladder { length: 280, lean: 700 },
  ])
  kick_at(tab, 22)
  wind(tab, 96)
  tab.click("Kick")
  wind(tab, 96)
  expect commentary(tab).filter(it => it.contains("A kick"))
    == ["0.00 s A kick, at 22% strength!", "0.40 s A kick, at 22% strength!"]
  expect whole_tale(tab) == [
    "0.00 s A: The foot slips.",
    "0.00 s B: The foot slips.",
    "0.00 s C: The foot slips.",
    "0.40 s A kick, at 22% strength!",
    "0.65 s A: It comes to rest.",
    "0.65 s B: It comes to rest.",
    "0.65 s C: It comes to rest.",
  ]
}
