// Kicks that a rough floor can hold, on a ladder that could also have slid.
import test_tabs { BrowserTab, css, open_blank_tab }
import ./helpers {
  card, click_each, kept_figures, kept_rows, kick_at, open_lesson, refusal, whole_tale, wind,
}

with test_tabs

// It weighs 510 newtons.
fn open_top_heavy(lean: Int) -> BrowserTab {
  tab = open_lesson("Two thirds")
  tab.click("Paint on the top")
  tab.type("Each can", "40")
  tab.type("Lean", "{lean}")
  tab.type("Floor friction", "90")
  tab
}

fn stays_put_at(tab: BrowserTab, strength: Int) -> Bool {
  kick_at(tab, strength)
  told = whole_tale(tab)
  tab.click("Stand up")
  told == ["0.00 s A kick, at {strength}% strength!", "0.00 s It stays put."]
}

test "a foot with 198 N of grip to spare holds a kick of 133 N, and its card never changes" {
  tab = open_top_heavy(600)
  expect stays_put_at(tab, 26)
  for moment in [0, 1, 2, 30, 59, 60, 61, 119] {
    wind(tab, moment)
    expect card(tab)[..3] == ["510 N", "459 N", "261 N"]
  }
}

test "it holds up to the last percent of that grip, and no further" {
  (lean, gentle, hardest) = each((600, 26, 38), (700, 30, 57))
  tab = open_top_heavy(lean)
  expect stays_put_at(tab, gentle) and stays_put_at(tab, hardest)
  expect not stays_put_at(tab, hardest + 1)
}

test "a rough wall takes some of the weight, and so holds a harder kick" {
  tab = open_lesson("Two thirds")
  tab.type("Lean", "500")
  tab.type("Floor friction", "60")
  for (wall, hardest) in [(0, 18), (60, 22)] {
    tab.type("Left wall friction", "{wall}")
    expect stays_put_at(tab, hardest)
    kick_at(tab, hardest + 1)
    expect whole_tale(tab)[1] == "0.00 s The foot slips."
    tab.click("Stand up")
  }
}

// As the page wrote it when that kick of 26% brought the ladder down.
const top_heavy_scene =
  `{"room":{"left_wall":0,"floor":90,"right_wall":0},"ladders":[{"side":"left","length":400,`
    + `"is_hinged":false,"bend":26,"lean":600,"sweep":{"low":0,"high":900},"chalks":[10],`
    + `"cans":[10],"can_mass":40}],"kick_strength":26}`

const wrong_trace = "M0 -3464L1 -3196L5 -2846L0 -2821L0 -2785L0 -899L2 -446L6 -13L10 -210L13 -276"
  + "L20 -365L8 -184L4 0"

const board_with_wrong_fall = `{"lesson":"two_thirds","scene":`
  + top_heavy_scene
  + `,"shelf":{"entries":[[1,{"fall":{"stet_version":2,"lesson":"two_thirds","scene":`
  + top_heavy_scene
  + `,"kicks":[{"frame":0,"strength":26}],"outcomes":[{"paths":[[10,"`
  + wrong_trace
  + `"]],"leaving":{"frame":173,"height":1.2921162058421654,"share":0.37300181963362605},`
  + `"landing":{"frame":219,"speed":7.738631927444715},"stays_put":false}]},"is_ticked":true}]]}}`

fn expect_wrong_fall_as_kept(tab: BrowserTab) {
  expect kept_figures(tab) == ["1: 60.0°, 3.46 m, 0.72 s, 1.29 m, 37%, 0.91 s, 7.7 m/s"]
  expect tab.attribute(css(".kept-1 .trace"), "d") == wrong_trace
}

test "a wrong fall that was kept stays as it was, and has to be removed to keep the right one" {
  tab = open_blank_tab()
  tab.store(:local, "board", board_with_wrong_fall)
  tab.visit("/")
  expect_wrong_fall_as_kept(tab)
  rows = kept_rows(tab)

  tab.click("Replay fall 1")
  expect whole_tale(tab) == ["0.00 s A kick, at 26% strength!", "0.00 s It stays put."]
  expect kept_rows(tab) == rows and refusal(tab) == "This is already kept as fall 1."
  tab.reload()
  expect_wrong_fall_as_kept(tab)

  click_each(tab, ["Replay fall 1", "Remove fall 1", "Keep"])
  expect kept_figures(tab) == ["1: 60.0°, 3.46 m, –, –, –, –, –"]
  expect kept_rows(tab)[0][1].ends_with("; kicked at 0.00 s (26% strength), stays put")
}
