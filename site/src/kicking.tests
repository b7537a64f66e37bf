// The Kick strength slider.
import test_tabs { BrowserTab, css, open_blank_tab, open_tab, wait }
import ./helpers {
  card, click_each, commentary, kept_figures, kept_rows, kept_traces, kick_at, labels, last_moment,
  open_lesson, open_scene, rail, refusal, trace_of, whole_tale, wind,
}
import ./rules/scene { Ladder, Room }

with test_tabs

const test_ladder = Ladder { lean: 700 }

fn open_test_ladder() -> BrowserTab { open_scene(Room { floor: 40 }, [test_ladder]) }

fn open_bare_and_loaded() -> BrowserTab {
  loaded = Ladder { ..test_ladder, side: :right, cans: Set.of([5]), can_mass: 40 }
  open_scene(Room { floor: 40 }, [test_ladder, loaded])
}

// What the slider is at, which its label has to agree with.
fn strength_of(tab: BrowserTab) -> Text {
  shown = "{tab.value("Kick strength")}%"
  expect tab.texts(css(".strength .number")) == [shown]
  shown
}

test "the slider starts at 100%, and the K key heeds it even while it has the focus" {
  tab = open_lesson("Two thirds")
  expect strength_of(tab) == "100%"
  expect tab.attribute(css(".strength input"), "min") == "5"
    and tab.attribute(css(".strength input"), "max") == "100"
  tab.click("Kick")
  expect whole_tale(tab)[..4] == [
    "0.00 s A kick!",
    "0.00 s The foot slips.",
    "0.55 s It leaves the wall 2.77 m up, at 72% of its starting height.",
    "0.92 s It hits the floor at 10.4 m/s.",
  ]

  tab.click("Stand up")
  tab.type("Kick strength", "40")
  tab.press_in("Kick strength", "k")
  expect strength_of(tab) == "40%"
  expect whole_tale(tab)[..4] == [
    "0.00 s A kick, at 40% strength!",
    "0.00 s The foot slips.",
    "0.62 s It leaves the wall 2.74 m up, at 71% of its starting height.",
    "0.99 s It hits the floor at 10.3 m/s.",
  ]
}

test "a kick within the floor's spare grip moves nothing, and one percent more slips the foot" {
  tab = open_test_ladder()
  tab.click("Forces")
  arrows = labels(tab)
  kick_at(tab, 21)
  expect whole_tale(tab) == ["0.00 s A kick, at 21% strength!", "0.00 s It stays put."]
  wind(tab, 24)
  expect card(tab)[..3] == ["118 N", "47 N", "21 N"] and tab.count(css(".boot")) == 1
  expect arrows.size == 4 and labels(tab) == arrows

  tab.click("Stand up")
  kick_at(tab, 22)
  expect whole_tale(tab)
    == ["0.00 s A kick, at 22% strength!", "0.00 s The foot slips.", "0.25 s It comes to rest."]
  expect rail(tab)[2].x == 0.0 and rail(tab)[2].y > 3.7
}

test "each ladder is shoved with that share of its own loaded weight" {
  tab = open_bare_and_loaded()
  kick_at(tab, 21)
  expect whole_tale(tab)
    == ["0.00 s A kick, at 21% strength!", "0.00 s A: It stays put.", "0.00 s B: It stays put."]

  tab.click("Stand up")
  kick_at(tab, 22)
  wind(tab, 24)
  for ladder in ["Ladder A", "Ladder B"] {
    tab.click(ladder)
    expect card(tab)[3] == "That isn't enough to stop it, so it slips."
  }

  tab.click("Stand up")
  kick_at(tab, 60)
  expect whole_tale(tab).filter(it => it.contains("hits the floor")).map(it => it.first_bytes(9))
    == ["1.14 s B:", "1.24 s A:"]
}

test "with two ladders, a kick is told once, and one that stays up gets all of its lines" {
  tab = open_bare_and_loaded()
  kick_at(tab, 22)
  expect whole_tale(tab) == [
    "0.00 s A kick, at 22% strength!",
    "0.00 s A: The foot slips.",
    "0.00 s B: The foot slips.",
    "0.25 s A: It comes to rest.",
    "0.25 s B: It comes to rest.",
  ]

  tab.click("Stand up")
  kick_at(tab, 45)
  told = whole_tale(tab)
  expect told.size == 5
  expect told[..3] == [
    "0.00 s A kick, at 45% strength!",
    "0.00 s A: The foot slips.",
    "0.78 s A: It comes to rest.",
  ]
  expect told[3].starts_with("1.30 s B: It leaves the wall")
  expect told[4].starts_with("1.53 s B: It hits the floor")
}

test "moving the slider leaves the fall as it is, and sets only the next kick" {
  tab = open_scene(Room { floor: 40 }, [Ladder { ..test_ladder, chalks: Set.of([2]) }])
  kick_at(tab, 40)
  expect whole_tale(tab).last() == "0.56 s It comes to rest." and rail(tab)[2].x == 0.0
  wind(tab, 120)
  before = (rail(tab), trace_of(tab, "free", 2), last_moment(tab))
  tab.type("Kick strength", "100")
  wait(200ms)
  expect (rail(tab), trace_of(tab, "free", 2), last_moment(tab)) == before
  expect tab.value("Time") == "120" and tab.is_enabled("Play")

  tab.click("Kick")
  told = whole_tale(tab)
  expect told[0] == "0.00 s A kick, at 40% strength!" and told[2] == "0.50 s A kick!"
  expect told[3].contains("It leaves the wall 1.96 m up")
  expect told[4] == "1.40 s It hits the floor at 9.2 m/s."
}

test "a fall plays on while the slider moves, and a gentle kick can take over from a hard one" {
  tab = open_test_ladder()
  tab.click("Kick")
  wait(100ms)
  tab.type("Kick strength", "10")
  wait(1.5s)
  expect commentary(tab).has("1.11 s It hits the floor at 9.0 m/s.")

  wind(tab, 12)
  tab.click("Kick")
  expect whole_tale(tab) == [
    "0.00 s A kick!",
    "0.00 s The foot slips.",
    "0.05 s A kick, at 10% strength!",
    "0.40 s It comes to rest.",
  ]
  expect rail(tab)[2].x == 0.0
}

test "a kick in mid-shove starts a new fall if no top is on its wall" {
  tab = open_lesson("The arch")
  tab.click("Kick")
  wind(tab, 36)
  expect tab.count(css(".boot")) == 1 and rail(tab)[2].x == 0.027
  kick_at(tab, 10)
  expect whole_tale(tab) == ["0.00 s A kick, at 10% strength!", "0.00 s It stays put."]
  expect not tab.is_visible("Undo")
}

test "each tab has its own slider, which a lesson resets and its Undo brings back" {
  first = open_tab("/")
  first.type("Kick strength", "35")
  second = open_tab("/")
  expect strength_of(second) == "35%"
  second.type("Kick strength", "70")
  for tab in [first, second] { tab.reload() }
  expect strength_of(first) == "35%" and strength_of(second) == "70%"

  // The slider alone is work of her own, too.
  if each(true, false) { first.type("Lean", "500") }
  first.click("The arch")
  expect strength_of(first) == "100%"
  first.click("Undo")
  expect strength_of(first) == "35%"
}

test "Wipe, Guide and a change to the apparatus leave the slider where it is" {
  tab = open_test_ladder()
  kick_at(tab, 35)
  click_each(tab, ["Wipe", "Hinged", "Floor rough", "Add a ladder", "Guide", "Let go"])
  expect strength_of(tab) == "35%"
}

test "a kick of another strength makes another fall, and the slider alone doesn't" {
  tab = open_lesson("Two thirds")
  click_each(tab, ["Kick", "Keep", "Stand up"])
  tab.type("Kick strength", "40")
  expect refusal(tab) == "This is already kept as fall 1." and kept_traces(tab)[0] == 0
  click_each(tab, ["Kick", "Keep"])
  expect kept_traces(tab)[..2] == [2, 0]
  expect kept_figures(tab) == [
    "1: 75.0°, 3.86 m, 0.55 s, 2.77 m, 72%, 0.92 s, 10.4 m/s",
    "2: 75.0°, 3.86 m, 0.62 s, 2.74 m, 71%, 0.99 s, 10.3 m/s",
  ]
  expect kept_rows(tab)[0][1].ends_with("; kicked at 0.00 s")
  expect kept_rows(tab)[1][1].ends_with("; kicked at 0.00 s (40% strength)")

  click_each(tab, ["Let go", "Keep"])
  tab.type("Kick strength", "5")
  tab.click("Let go")
  expect refusal(tab) == "This is already kept as fall 3."
}

test "Replay gives each kick its own strength, and puts the slider back to where it was at Keep" {
  tab = open_test_ladder()
  kick_at(tab, 40)
  wind(tab, 120)
  kick_at(tab, 100)
  told = whole_tale(tab)
  tab.type("Kick strength", "15")
  tab.click("Keep")
  tab.type("Kick strength", "70")
  tab.reload()
  expect kept_rows(tab)[0][1].ends_with("; kicked at 0.00 s (40% strength) and 0.50 s")

  tab.click("Replay fall 1")
  expect whole_tale(tab) == told and strength_of(tab) == "15%"
  expect refusal(tab) == "This is already kept as fall 1."
  tab.click("Undo")
  expect strength_of(tab) == "70%"
}

test "the row of a kick that moved nothing says so" {
  tab = open_test_ladder()
  kick_at(tab, 21)
  tab.click("Keep")
  expect kept_rows(tab)[0][1].ends_with("; kicked at 0.00 s (21% strength), stays put")
}

test "the slider is just below Kick on any screen, with room for each percent" {
  tab = open_lesson("Two thirds")
  (width, height) = each((320, 640), (390, 800), (700, 900), (1024, 600), (1280, 720), (1920, 1200))
  tab.resize(width, height)
  (kick, track) = (tab.bounding_box("Kick"), tab.bounding_box("Kick strength"))
  expect 0.0 < track.y - (kick.y + kick.height) < 35.0 and track.x < kick.x + 120.0
  expect track.width > 2.0 * 95.0 and not tab.overflows_horizontally(css("html"))
  if width < 640 {
    expect track.width > F64(width) - 30.0 and track.height >= 36.0
  }

  // What Keep says comes and goes, and mustn't move it.
  click_each(tab, ["Kick", "Pause", "Keep"])
  expect tab.bounding_box("Kick strength").y - tab.bounding_box("Kick").y == track.y - kick.y
}

test "a finger can drag it on a phone" {
  tab = open_blank_tab()
  tab.add_touch_screen()
  tab.resize(360, 740)
  tab.visit("/")
  track = tab.bounding_box("Kick strength")
  tab.finger_down("Kick strength", track.width - 8.0, track.height / 2.0)
  for share in [0.8, 0.5] {
    tab.finger_move("Kick strength", track.width * share, track.height / 2.0)
  }

  tab.finger_up()
  expect strength_of(tab) is "52%" | "53%"
}
