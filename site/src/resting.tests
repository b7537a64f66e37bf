// What the foot's card and the arrows show once a ladder has come to rest.
import test_tabs { BrowserTab, css, open_tab, wait }
import ./helpers {
  card, commentary, is_at, labels, last_moment, open_lesson, open_scene, points, rail, wind,
}
import ./rules/scene { Ladder, Room, Side }

with test_tabs

const needs_none = "It needs no friction to stay put."

// How far to the right each friction arrow points, in meters.
fn friction_arrows(tab: BrowserTab) -> List<F64> {
  List.filled_by(tab.count(css(".friction")), i => {
    shaft = points(tab, ".forces > :nth-child({i + 1} of :has(.friction)) .friction .shaft")
    shaft[1].x - shaft[0].x
  })
}

fn watch(tab: BrowserTab, button: Str) {
  tab.click("Forces")
  tab.click(button)
  wait(7s)
}

test "the first lesson's ladder has friction while it slides, and none once it has stopped" {
  tab = open_lesson("First kick")
  watch(tab, "Kick")
  expect commentary(tab).last() == "3.07 s It comes to rest."
  expect card(tab) == ["135 N", "13 N", "0 N", needs_none]
  expect labels(tab) == ["231 N", "135 N", "96 N"]
  expect tab.bounding_box(css(".gauge > div")).width == 0.0

  wind(tab, 600)
  expect card(tab) == ["135 N", "13 N", "13 N", "That isn't enough to stop it, so it slips."]
  expect friction_arrows(tab).size == 2
  wind(tab, last_moment(tab))
  expect card(tab) == ["135 N", "13 N", "0 N", needs_none]
  expect labels(tab) == ["231 N", "135 N", "96 N"]
}

test "a bare ladder that has fallen flat isn't pulled apart, from either wall" {
  tab = open_scene(Room { floor: 20 }, [Ladder { side: each(Side.left, :right), lean: 600 }])
  watch(tab, "Let go")
  expect commentary(tab).any(it => it.contains("It leaves the wall 1.99 m up"))
  expect commentary(tab).last() == "1.97 s It comes to rest."
  expect card(tab) == ["59 N", "12 N", "0 N", needs_none]
  expect labels(tab) == ["118 N", "59 N", "59 N"]
}

test "a ladder that's laid flat by hand reads the same as one that fell" {
  tab = open_scene(Room { floor: 20 }, [Ladder { lean: 0 }])
  expect card(tab) == ["59 N", "12 N", "0 N", needs_none]
}

test "a flat ladder gets nothing from the wall that stopped it" {
  tab = open_scene(Room { floor: 5 }, [Ladder { length: 450, lean: 780 }])
  watch(tab, "Kick")
  expect is_at(rail(tab)[0], 8.0, 0.0)
  expect card(tab) == ["66 N", "3 N", "0 N", needs_none]
  expect labels(tab) == ["132 N", "66 N", "66 N"]
}

test "the ends of a half that lies flat share the friction that holds the other half" {
  tab = open_scene(Room { floor: 20 }, [Ladder { is_hinged: true, bend: 26, lean: 600 }])
  watch(tab, "Let go")
  expect commentary(tab).last() == "1.27 s It comes to rest."
  expect card(tab) == ["29 N", "6 N", "3 N", "It holds, on 49% of its grip."]
  expect labels(tab) == ["118 N", "29 N", "3 N", "88 N", "9 N", "12 N"]
  expect friction_arrows(tab) is [foot, hinge] and foot < 0.0 and hinge < 0.0
}

test "a ladder that stands like a tent keeps the friction that it needs" {
  tab = open_scene(Room { floor: 60 }, [Ladder { is_hinged: true, bend: 90, lean: 0 }])
  watch(tab, "Let go")
  expect commentary(tab).last() == "0.00 s It stays put."
  expect card(tab) == ["59 N", "35 N", "29 N", "It holds, on 83% of its grip."]
  expect tab.texts(css(".friction text")) == ["29 N", "29 N"]
  expect friction_arrows(tab) is [foot, top] and foot < 0.0 and top > 0.0
}

test "the floor's pushes add up to the weight, even when one is small beside it" {
  ladder = Ladder { is_hinged: true, lean: 0, cans: Set.of([1, 2, 3, 4]), can_mass: 40 }
  tab = open_scene(Room { floor: 10 }, [ladder])
  watch(tab, "Let go")
  expect commentary(tab).last() == "0.52 s It comes to rest."
  expect labels(tab) == ["1687 N", "814 N", "844 N", "29 N"]
}
