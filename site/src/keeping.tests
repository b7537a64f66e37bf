// The Keep button, and the table of kept falls.
import test_tabs { BrowserTab, css, wait }
import ./helpers {
  click_each, keep_from, kept_figures, kept_rows, open_lesson, open_scene, refusal, wind,
}
import ./rules/scene { Ladder, Room }

with test_tabs

const all_ice = "friction: left wall 0.00, floor 0.00, right wall 0.00"

fn copied_cells(tab: BrowserTab) -> List<List<Text>> {
  text = tab.copied() else panic("nothing was copied")
  text.split('\n').list().map(line => line.split('\t').list().map(cell => "{cell}"))
}

test "falls from three leans each get a row, with the commentary's figures" {
  tab = open_lesson("Two thirds")
  expect refusal(tab) == "There's no fall to keep yet." and not tab.is_visible("Kept falls")
  for lean in [750, 600, 450] { keep_from(tab, lean) }
  expect tab.is_visible("Kept falls")
    and kept_figures(tab) == [
      "1: 75.0°, 3.86 m, 0.99 s, 2.58 m, 67%, 1.34 s, 10.1 m/s",
      "2: 60.0°, 3.46 m, 0.65 s, 2.31 m, 67%, 0.97 s, 9.6 m/s",
      "3: 45.0°, 2.83 m, 0.47 s, 1.89 m, 67%, 0.75 s, 8.9 m/s",
    ]
  expect kept_rows(tab)[0][1] == "Plain, 4.00 m, left wall, no cans; {all_ice}; let go"
}

test "a later kick makes another fall, and leaves the row of the first as it was" {
  tab = open_lesson("Two thirds")
  click_each(tab, ["Let go", "Keep"])
  wind(tab, 120)
  expect refusal(tab) == "This is already kept as fall 1."
  click_each(tab, ["Kick", "Keep"])
  expect kept_figures(tab) == [
    "1: 75.0°, 3.86 m, 0.99 s, 2.58 m, 67%, 1.34 s, 10.1 m/s",
    "2: 75.0°, 3.86 m, 0.90 s, 2.69 m, 70%, 1.26 s, 10.2 m/s",
  ]
  expect kept_rows(tab)[1][1].ends_with("; let go and then kicked at 0.50 s")
}

test "a ladder that stays put has dashes, and more chalk doesn't make another fall" {
  tab = open_lesson("On the edge")
  click_each(tab, ["Paint on rung 6", "Let go", "Keep"])
  click_each(tab, ["Stand up", "Paint on rung 6", "Paint on rung 7", "Let go", "Keep"])
  expect kept_figures(tab)
    == ["1: 63.0°, 3.56 m, –, –, –, –, –", "2: 63.0°, 3.56 m, 1.20 s, 2.20 m, 62%, 1.51 s, 9.3 m/s"]
  expect kept_rows(tab).map(row => row[1].ends_with("stays put")) == [true, false]

  click_each(tab, ["Chalk on rung 1", "Let go"])
  expect refusal(tab) == "This is already kept as fall 2."
}

test "a ladder that leaves the wall twice has the first time in its row" {
  tab = open_scene(Room { floor: 20 }, [Ladder { is_hinged: true, lean: 600 }])
  click_each(tab, ["Let go", "Keep"])
  expect kept_figures(tab) == ["1: 60.0°, 3.38 m, 0.50 s, 3.26 m, 97%, 0.92 s, 6.2 m/s"]
  wind(tab, 300)
  expect tab.count(css(".notes li.leaving")) == 2
}

test "each ladder's row has its own set-up, and every kick that's left" {
  tab = open_scene(Room { left_wall: 5, floor: 90, right_wall: 40 }, [
    Ladder { length: 305, lean: 900, cans: Set.of([10, 0, 4]), can_mass: 7 },
    Ladder { side: :right, is_hinged: true, bend: 40, lean: 0, cans: Set.of([2]) },
  ])
  tab.click("Kick")
  for moment in [24, 96, 48] {
    wind(tab, moment)
    tab.click("Kick")
  }

  tab.click("Keep")
  shared =
    "friction: left wall 0.05, floor 0.90, right wall 0.40; kicked at 0.00 s, 0.10 s and 0.20 s"
  expect kept_rows(tab).map(row => row[..4].join(" | ")) == [
    "1A | Plain, 3.05 m, left wall, 7 kg cans on the foot, rung 4 and the top; {shared} | 90.0° | 3.05 m",
    "1B | Hinged, bend 40°, 4.00 m, right wall, one 10 kg can on rung 2; {shared} | 0.0° | 0.00 m",
  ]
}

test "six falls of three ladders all get their rows, and then Keep says why it's off" {
  tab = open_scene(Room { floor: 90 }, [Ladder {}, Ladder { side: :right }, Ladder { length: 250 }])
  for lean in 800..806 { keep_from(tab, lean) }
  expect kept_rows(tab).map(row => row[0]).join(" ")
    == "1A 1B 1C 2A 2B 2C 3A 3B 3C 4A 4B 4C 5A 5B 5C 6A 6B 6C"
  expect refusal(tab) == "This is already kept as fall 6."
  tab.type("Lean", "700")
  tab.click("Let go")
  expect refusal(tab) == "Six are kept. Remove one first."
  tab.click("Wipe")
  expect refusal(tab) == "There's no fall to keep yet."
}

test "Copy table gives a spreadsheet headings with units, and then bare figures" {
  tab = open_lesson("Paint race")
  click_each(tab, ["Let go", "Keep", "Copy table"])
  expect copied_cells(tab) == [
    [
      "Fall", "Set-up", "Lean (°)", "Starting height (m)", "Leaves wall at (s)",
      "Leaving height (m)", "Share of start (%)", "Hits floor at (s)", "Landing speed (m/s)",
    ],
    ["1A", kept_rows(tab)[0][1], "75.0", "3.38", "0.46", "2.74", "81", "0.91", "8.7"],
    ["1B", kept_rows(tab)[1][1], "75.0", "3.38", "1.59", "1.73", "51", "1.80", "10.7"],
  ]
  expect tab.is_visible("The table was copied. Paste it into a spreadsheet.")
}

test "each dash is copied as an empty cell, even at the very end" {
  tab = open_lesson("On the edge")
  click_each(tab, ["Paint on rung 6", "Let go", "Keep", "Copy table"])
  expect copied_cells(tab)[1..] == [["1", kept_rows(tab)[0][1], "63.0", "3.56", "", "", "", "", ""]]
}

test "the keys still work once Keep has turned itself off" {
  tab = open_lesson("Two thirds")
  click_each(tab, ["Let go", "Keep"])
  tab.press("k")
  expect refusal(tab) is none
}

test "the table is one press from Keep, and nothing in it is cut off on any screen" {
  tab = open_lesson("Paint race")
  width = each(320, 768, 769, 992, 1280)
  tab.resize(width, 700)
  click_each(tab, ["Let go", "Pause", "Keep", "See the kept falls"])
  wait(1s)
  expect 0.0 <= tab.bounding_box(css("#kept-title")).y < 500.0
  expect not tab.overflows_horizontally(css("html"))
  for cell in tab.bounding_boxes(css(".kept-falls tbody td")) {
    expect cell.x >= 0.0 and cell.x + cell.width <= F64(width) - 10.0
  }
}
