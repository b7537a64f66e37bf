import test_tabs { css, wait }
import ./helpers { is_at, open_sample, point_to, press_at, rail, tap_at, trace_of }

with test_tabs

test "the panel builds the ladder that it describes" {
  tab = open_sample()
  tab.type("Lean", "450")
  tab.type("Length", "300")
  tab.click("Hinged")
  tab.type("Bend", "90")
  tab.click("Right")
  expect is_at(rail(tab)[0], 6.5, 0.0)
    and is_at(rail(tab)[1], 6.5, 1.5)
    and is_at(rail(tab)[2], 8.0, 1.5)
  expect tab.texts(css(".slider .number"))
    == ["100%", "45.0°", "3.00 m", "90°", "10 kg", "0.00", "0.20", "0.00"]
}

test "a chalk that's added after a fall shows where its rung went, once" {
  tab = open_sample()
  tab.click("Kick")
  wait(4s)
  for _ in 0..3 { tab.click("Chalk on the top") }
  expect tab.count(css(".free .trace")) == 4 and is_at(trace_of(tab, "free", 10)[0], 0.0, 3.804)
  tab.click("Chalk on rung 5")
  expect tab.count(css(".free .trace")) == 3 and tab.count(css(".trace[data-rung='5']")) == 0
}

test "a new can stands a fallen ladder up, and rubs out only the free run" {
  tab = open_sample()
  tab.type("Lean", "700")
  tab.click("Kick")
  wait(4s)
  tab.click("Paint on rung 1")
  wait(1s)
  expect tab.count(css(".can")) == 2 and is_at(rail(tab)[2], 0.0, 3.759)
  expect tab.count(css(".free .trace")) == 0 and tab.count(css(".guided .trace")) == 3
}

test "icing the floor under a ladder that stands free makes it slip, but not a held one" {
  tab = open_sample()
  tab.click("Floor icy")
  wait(1s)
  expect is_at(rail(tab)[2], 0.0, 3.804)
  tab.click("Floor rough")
  tab.click("Let go")
  wait(2s)
  expect is_at(rail(tab)[2], 0.0, 3.804)
  tab.click("Floor icy")
  wait(3s)
  expect rail(tab)[2].y < 0.01
}

test "a tap uses the tool on a rung, or flips a surface, and a drag does neither" {
  tab = open_sample()
  tap_at(tab, 0.865, 1.141)
  tab.click("Paint")
  tap_at(tab, 0.124, 3.424)
  expect tab.texts(css(".chalk [aria-pressed=true]")) == ["2", "3", "5", "8"]
  expect tab.texts(css(".paint [aria-pressed=true]")) == ["7", "9"]
  tap_at(tab, 8.0, 2.0)
  tap_at(tab, 5.0, 0.0)
  expect tab.texts(css(".slab text")) == ["icy · μ = 0.00", "icy · μ = 0.00", "rough · μ = 0.60"]

  press_at(tab, 0.618, 1.902)
  point_to(tab, 1.414, 1.414)
  tab.pointer_up()
  expect tab.count(css(".can")) == 2 and tab.value("Lean") == "450"
}

test "there are one to three ladders, and a removed one can be brought back" {
  tab = open_sample()
  expect tab.is_disabled("Remove this ladder")
  tab.click("Add a ladder")
  tab.click("Add a ladder")
  expect tab.is_disabled("Add a ladder") and tab.value("Length") == "280"
  tab.click("Guide")
  wait(1s)
  tab.click("Remove this ladder")
  wait(1s)
  expect tab.count(css(".ladder")) == 2 and tab.value("Length") == "350"
  tab.click("Undo")
  expect tab.count(css(".ladder")) == 3
}

test "a change in mid-fall drops the ladder again, unless it was kicked" {
  tab = open_sample()
  tab.click("Floor icy")
  start = each("Let go", "Kick")
  tab.click(start)
  wait(300ms)
  tab.type("Floor friction", "5")
  wait(2s)
  expect if start == "Kick" { is_at(rail(tab)[2], 0.0, 3.804) } else { rail(tab)[2].y < 0.5 }
}
