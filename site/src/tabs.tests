// A class that's got ready with one tab for each demonstration.
import random
import test_tabs { BrowserTab, TabStorageArea, css, open_blank_tab, open_tab }
import ./helpers {
  click_each, commentary, is_at, kept_figures, kept_rows, kept_traces, lesson_of, rail, refusal,
  ticks, trace_of, wind,
}

with test_tabs

test "a lesson that's opened in a second tab doesn't take the first one's set-up" {
  first = open_tab("/")
  first.click("Hinged")
  first.type("Floor friction", "37")
  second = open_tab("/")
  expect second.count(css(".hinge")) == 1 and second.value("Floor friction") == "37"
  second.click("Paint race")

  first.reload()
  expect lesson_of(first) == "First kick"
  expect first.count(css(".ladder")) == 1 and first.count(css(".hinge")) == 1
  expect first.value("Lean") == "780" and first.value("Floor friction") == "37"
  second.reload()
  expect lesson_of(second) == "Paint race" and second.count(css(".ladder")) == 2
  first.reload()
  expect lesson_of(open_tab("/")) == "Paint race"
}

test "a tab that was never touched keeps its board, and the latest change outlasts its tab" {
  (first, second) = (open_tab("/"), open_tab("/"))
  second.click("The arch")
  first.reload()
  expect lesson_of(first) == "First kick" and first.value("Floor friction") == "10"
  expect first.count(css(".ladder")) == 1 and first.count(css(".hinge")) == 0

  first.close()
  second.close()
  expect lesson_of(open_tab("/")) == "The arch"
}

// As the page wrote it when all tabs shared one board.
const shared_board =
  `{"lesson":"first_kick","scene":{"room":{"left_wall":0,"floor":20,"right_wall":0},`
    + `"ladders":[{"side":"left","length":400,"is_hinged":false,"bend":26,"lean":600,`
    + `"chalks":[5],"cans":[],"can_mass":10}]}}`

test "a board that all tabs once shared opens in each, and each then has its own guided curves" {
  first = open_blank_tab()
  first.store(:local, "board", shared_board)
  first.visit("/")
  second = open_tab("/")
  for tab in [first, second] {
    expect tab.value("Lean") == "600" and tab.value("Floor friction") == "20"
  }

  second.type("Lean", "300")
  first.reload()
  second.reload()
  expect is_at(rail(first)[0], 2.0, 0.0) and first.count(css(".guided .trace")) == 0
  expect second.value("Lean") == "300"
  curve = trace_of(second, "guided", 5)
  expect curve.size == 31 and is_at(curve[0], 1.732, 1.0) and is_at(curve[30], 1.0, 1.732)
}

test "a tab that's opened in the background has its own board before it's ever seen" {
  first = open_tab("/")
  second = open_blank_tab()
  second.hide()
  second.visit("/")
  first.click("The arch")
  second.reload()
  second.show()
  expect lesson_of(second) == "First kick"
}

test "only a change is passed on to new tabs, even one that puts a board back as it was" {
  (first, second) = (open_tab("/"), open_tab("/"))
  second.click("The arch")
  for button in ["First kick", "Plain", "Forces", "Kick", "Stand up"] { first.click(button) }
  expect lesson_of(open_tab("/")) == "The arch"

  first.click("Hinged")
  second.click("Paint race")
  first.click("Plain")
  third = open_tab("/")
  expect lesson_of(third) == "First kick" and third.count(css(".hinge")) == 0
}

test "a reload brings back the board but not its fall" {
  tab = open_tab("/")
  tab.click("Kick")
  wind(tab, 300)
  expect tab.count(css(".free .trace")) == 4
  tab.reload()
  expect tab.count(css(".free .trace")) == 0 and tab.count(css(".guided .trace")) == 4
  expect tab.is_disabled("Time") and is_at(rail(tab)[2], 0.0, 4.402)
}

test "kept falls and their ticks survive a reload, just as they were" {
  tab = open_tab("/")
  click_each(tab, ["Paint race", "Let go", "Keep", "First kick", "Kick", "Keep", "Floor rough"])
  shown = css(".kept-2 .trace[data-rung='7']")
  (rows, path) = (kept_rows(tab), tab.attribute(shown, "d"))
  tab.reload()
  expect rows.size == 3 and kept_rows(tab) == rows and tab.attribute(shown, "d") == path
  expect ticks(tab) == [false, true] and kept_traces(tab) == [0, 4, 0, 0, 0, 0]
}

test "keeping or ticking a fall is a change, and any change passes on that tab's kept falls" {
  (first, second) = (open_tab("/"), open_tab("/"))
  click_each(first, ["Kick", "Keep"])
  expect ticks(open_tab("/")) == [true]
  second.click("The arch")
  expect ticks(open_tab("/")).is_empty()
  first.click("Draw fall 1")
  third = open_tab("/")
  expect ticks(third) == [false] and lesson_of(third) == "First kick"
  second.reload()
  expect ticks(second).is_empty()
}

test "a fall that's removed in one tab is still kept in the other, but not in a new one" {
  first = open_tab("/")
  click_each(first, ["Kick", "Keep"])
  second = open_tab("/")
  expect kept_rows(second).size == 1 and kept_rows(second) == kept_rows(first)
  second.click("Remove fall 1")
  first.reload()
  second.reload()
  expect kept_rows(first).size == 1 and kept_traces(first)[0] == 4
  expect first.count(css(".free .trace")) == 0
  expect kept_rows(second).is_empty() and kept_rows(open_tab("/")).is_empty()
}

test "a board that was saved before falls could be kept opens with none" {
  first = open_tab("/")
  click_each(first, ["Kick", "Keep"])
  second = open_blank_tab()
  (area, key) = each((TabStorageArea.local, "board"), (TabStorageArea.session, "tab-board"))
  second.store(area, key, shared_board)
  second.visit("/")
  expect second.value("Lean") == "600" and kept_rows(second).is_empty()
}

// As the page wrote it before a kick had a strength, with one fall that was kicked twice.
const edge_scene =
  `{"room":{"left_wall":0,"floor":30,"right_wall":0},"ladders":[{"side":"left","length":400,`
    + `"is_hinged":false,"bend":26,"lean":630,"chalks":[],"cans":[],"can_mass":20}]}`

const board_without_strengths = `{"lesson":"on_the_edge","scene":`
  + edge_scene
  + `,"shelf":{"entries":[[2,{"fall":{"lesson":"on_the_edge","scene":`
  + edge_scene
  + `,"kicks":[0,24],"outcomes":[{"paths":[],"leaving":{"frame":134,"height":2.152159155702142,`
  + `"share":0.603856172002382},"landing":{"frame":205,"speed":9.48570418514366},`
  + `"stays_put":false}]},"is_ticked":true}]]}}`

test "a fall that was kept before kicks had strengths is still kept, with its kicks at 100%" {
  tab = open_blank_tab()
  (area, key) = each((TabStorageArea.local, "board"), (TabStorageArea.session, "tab-board"))
  tab.store(area, key, board_without_strengths)
  tab.visit("/")
  for _ in 0..2 {
    expect kept_figures(tab) == ["2: 63.0°, 3.56 m, 0.56 s, 2.15 m, 60%, 0.85 s, 9.5 m/s"]
    expect kept_rows(tab)[0][1].ends_with("; kicked at 0.00 s and 0.10 s")
    tab.reload()
  }

  expect tab.value("Kick strength") == "100"
  tab.click("Kick")
  wind(tab, 24)
  tab.click("Kick")
  expect refusal(tab) == "This is already kept as fall 2."

  tab.type("Kick strength", "5")
  tab.click("Replay fall 2")
  wind(tab, 205)
  told = commentary(tab)
  expect told.has("0.10 s A kick!") and told.last() == "0.85 s It hits the floor at 9.5 m/s."
}

// Whether one of these is a change depends on the board, except that a kick or a layer never is.
table Button | label: Str {
  first_kick | "First kick"
  paint_race | "Paint race"
  hinged     | "Hinged"
  plain      | "Plain"
  rough      | "Floor rough"
  wipe       | "Wipe"
  kick       | "Kick"
  forces     | "Forces"
}

type Deed = press(Button) | lean | strength | reload | close
type Place = Int where 0 <= it < 3

// All that those deeds can change, as the page shows it.
fn board_of(tab: BrowserTab) -> List<Text> {
  [
    lesson_of(tab),
    tab.value("Floor friction"),
    tab.value("Lean"),
    tab.value("Kick strength"),
    "{tab.count(css(".hinge"))} hinged, {tab.count(css(".guided .copy"))} copies",
  ]
}

// A deed at a place that has no tab opens one there first.
fn expect_own_boards(deeds: [(Place, Deed)]) {
  var tabs = Map<Place, (BrowserTab, List<Text>)>(), latest: List<Text>? = none
  for (place, deed) in deeds {
    if not tabs.has(place) {
      opened = open_tab("/")
      latest = latest else board_of(opened)
      expect board_of(opened) == latest
      tabs[place] = (opened, board_of(opened))
    }

    (tab, board) = copy tabs[place]
    match deed {
      :press(button) => tab.click(button.label)
      :lean => tab.type("Lean", "300")
      :strength => tab.type("Kick strength", "{30 + place}")
      :reload => {
        tab.reload()
        expect board_of(tab) == board
      }
      :close => {
        tab.close()
        _ = tabs.swap_remove(place)
        continue
      }
    }

    now = board_of(tab)
    if now != board { (tabs[place], latest) = ((tab, now), now) }
  }

  for _, (tab, board) in tabs {
    expect board_of(tab) == board
    tab.reload()
    expect board_of(tab) == board
  }

  if latest is some(board) { expect board_of(open_tab("/")) == board }
}

// Each page takes a while to load, so this draws a few long sessions, and not hundreds of short
// ones.
test "whatever is done in any tab, each keeps its own board, and a new one gets the latest change" {
  set_time_limit(120s)
  var dice = random.new(each(0..6))
  choices =
    Button.all.map(it => Deed.press(it)) + [:lean, :strength, :reload, :reload, :close, :close]
  expect_own_boards(
    List.filled_by(30, _ => (Place(dice.below(3)), choices[dice.below(choices.size)]))
  )
}
