// What the foot's card and the arrows show as a ladder strikes a wall or the floor.
import test_tabs { BoundingBox, BrowserTab, css, open_tab, wait }
import ./helpers { card, click_each, commentary, labels, open_lesson, open_scene, points, wind }
import ./rules/film { Film }
import ./rules/scene { Ladder, Room }

with test_tabs

const slips = "That isn't enough to stop it, so it slips."

// Starts a fall with Forces on, and pauses it.
fn start(tab: BrowserTab, button: Str) {
  if tab.count(css(".forces")) == 0 { tab.click("Forces") }
  tab.click(button)
  tab.click("Pause")
}

fn figures_at(tab: BrowserTab, moment: Int) -> List<Text> {
  wind(tab, moment)
  expect not tab.has_text(css(".foot"), "jolt")
  tab.texts(css(".foot dd"))
}

fn expect_jolt_at(tab: BrowserTab, moment: Int, weight: Str) {
  wind(tab, moment)
  expect labels(tab) == [weight] and tab.count(css(".forces .shaft")) == 1
  expect tab.count(css(".foot :is(dl, .gauge)")) == 0
  expect tab.texts(css(".foot p:not(.law)")) == ["A jolt! It's over too quickly to measure."]
}

test "the first lesson's landing gives no figures, and the moments on each side of it do" {
  tab = open_tab("/")
  start(tab, "Kick")
  expect figures_at(tab, 276) == ["57 N", "6 N", "6 N"]
  expect not commentary(tab).any(it => it.contains("It hits the floor"))
  expect_jolt_at(tab, 277, "231 N")
  expect commentary(tab).last() == "1.15 s It hits the floor at 11.4 m/s."
  expect figures_at(tab, 278) == ["58 N", "6 N", "6 N"] and card(tab)[3] == slips
}

test "a jolt that's over before its moment ends still counts, unless the ladder comes to rest" {
  tab = open_lesson("Two thirds")
  start(tab, "Let go")
  expect figures_at(tab, 320) == ["29 N", "0 N", "0 N"]
  expect_jolt_at(tab, 321, "118 N")
  expect figures_at(tab, 322) == ["29 N", "0 N", "0 N"]

  // Its foot strikes the right wall.
  wind(tab, 779)
  expect commentary(tab).last() == "3.25 s It comes to rest."
  expect card(tab) == ["59 N", "0 N", "0 N", "It needs no friction to stay put."]
  expect labels(tab) == ["118 N", "59 N", "59 N"]
}

test "one ladder's jolt makes no difference to another's card or arrows" {
  tab = open_lesson("Paint race")
  start(tab, "Let go")
  expect_jolt_at(tab, 218, "397 N")
  tab.click("Ladder B")
  expect figures_at(tab, 218) == ["378 N", "0 N", "0 N"]
  expect labels(tab) == ["397 N", "378 N", "62 N"]
}

test "a top that comes softly back to its wall is a jolt too" {
  tab = open_scene(Room { floor: 60 }, [Ladder { length: 450, lean: 485 }])
  start(tab, "Kick")
  expect figures_at(tab, 60) == ["53 N", "32 N", "32 N"]
  expect_jolt_at(tab, 61, "132 N")
  expect figures_at(tab, 62) == ["85 N", "51 N", "51 N"]
  expect tab.attribute(css(".wall svg"), "aria-label") == "The wall's push, which peaks at 59 N"
}

test "so is a hinge that lands" {
  tab = open_scene(Room { floor: 20 }, [Ladder { is_hinged: true, bend: 26, lean: 600 }])
  start(tab, "Let go")
  expect_jolt_at(tab, 221, "118 N")
  expect figures_at(tab, 305) == ["29 N", "6 N", "3 N"]
  expect commentary(tab).last() == "1.27 s It comes to rest."
}

test "the card tells of a jolt even while the foot is off the floor" {
  (ladder, room) = (Ladder { is_hinged: true, lean: 600 }, Room {})
  frames = Film(ladder, room, 100).frames
  moment = frames.find_where(it => it.pose.foot.y > 0.01 and not it.knocks.is_empty())
    else panic("the foot was meant to be in the air")

  tab = open_scene(room, [ladder])
  start(tab, "Kick")
  expect_jolt_at(tab, moment, "118 N")
  wind(tab, moment + 1)
  expect tab.is_visible("The foot is off the floor.")
}

test "a ladder that's stood up from a jolt shows its forces again" {
  tab = open_tab("/")
  tab.click("Forces")
  held = (card(tab), labels(tab))
  start(tab, "Kick")
  expect_jolt_at(tab, 277, "231 N")
  tab.click("Stand up")
  expect (card(tab), labels(tab)) == held
}

test "a sliding foot that jams is a jolt" {
  tab = open_lesson("Two thirds")
  tab.click("Paint on rung 7")
  tab.type("Floor friction", "90")
  start(tab, "Kick")
  expect figures_at(tab, 14)[0] == "112 N"
  expect_jolt_at(tab, 15, "216 N")

  click_each(tab, ["Paint on rung 7", "Paint on rung 6"])
  tab.type("Each can", "40")
  start(tab, "Kick")
  expect_jolt_at(tab, 21, "510 N")
}

test "a large force that lasts several moments isn't a jolt" {
  ladder = Ladder {
    length: 297,
    is_hinged: true,
    bend: 76,
    lean: 733,
    cans: Set.of([8]),
    can_mass: 40,
  }

  tab = open_scene(Room { left_wall: 78, floor: 63 }, [ladder])
  start(tab, "Let go")
  expect figures_at(tab, 135)[0] == "5809 N" and figures_at(tab, 136)[0] == "7410 N"
}

// The chart's scale, which a screen reader has to be told too.
fn scale_of(tab: BrowserTab) -> Text {
  scale = tab.texts(css(".wall text"))[0]
  expect tab.attribute(css(".wall svg"), "aria-label") == "The wall's push, which peaks at {scale}"
  scale
}

test "the wall's chart takes neither a point nor its scale from a jolt" {
  tab = open_lesson("Two thirds")
  tab.click("Hinged")
  tab.type("Lean", "800")
  tab.type("Floor friction", "70")
  start(tab, "Kick")
  expect scale_of(tab) == "52 N"
  _ = figures_at(tab, 364)
  before = points(tab, ".pushes")
  expect_jolt_at(tab, 365, "118 N")
  expect points(tab, ".pushes") == before

  tab.click("Stand up")
  tab.type("Lean", "700")
  tab.type("Floor friction", "80")
  tab.click("Paint on rung 2")
  tab.type("Each can", "20")
  start(tab, "Let go")
  expect scale_of(tab) == "19 N"
}

fn places_of_cards(tab: BrowserTab, moment: Int) -> List<BoundingBox> {
  wind(tab, moment)
  top = tab.bounding_box(css("main")).y
  tab.bounding_boxes(css(".notebook > section")).map(it => BoundingBox { ..it, y: it.y - top })
}

test "the cards stay where they are as a fall plays through a jolt, on any screen" {
  set_time_limit(120s)
  (lesson, button, jolt) = each(("First kick", "Kick", 277), ("Paint race", "Let go", 218))
  tab = open_lesson(lesson)
  start(tab, button)
  for width in [1280, 700, 390, 320] {
    tab.resize(width, 800)
    wait(100ms)
    before = places_of_cards(tab, jolt - 1)
    for moment in [jolt, jolt + 1, 790] { expect places_of_cards(tab, moment) == before }
  }
}
