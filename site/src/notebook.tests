import test_tabs { css, wait }
import ./helpers { open_lesson, open_scene, points, whole_tale, wind }
import ./rules/film { Film }
import ./rules/scene { Ladder, Room }

with test_tabs

test "the foot's card compares the sideways force with what friction can give" {
  // The ladder weighs 117.7 newtons, and its wall pushes with 34.0.
  tab = open_scene(Room { floor: 50 }, [Ladder { lean: 600 }])
  expect tab.texts(css(".foot dd")) == ["118 N", "59 N", "34 N"]
  expect tab.is_visible("It holds, on 58% of its grip.")
  tab.type("Floor friction", "20")
  expect tab.is_visible("That isn't enough to stop it, so it slips.")
  expect tab.texts(css(".foot dd"))[1] == tab.texts(css(".foot dd"))[2]
}

test "on ice, the wall's push rises to the textbook's peak, and then drops to nothing" {
  set_time_limit(120s)
  tab = open_scene(Room {}, [Ladder { lean: 800 }])
  expect tab.count(css(".wall svg")) == 0
  tab.click("Let go")
  wait(3s)

  // The push is 3/4 m g cos a (3 sin a - 2 sin 80), which is greatest at 63 degrees.
  expect tab.texts(css(".wall text"))[0] == "28 N"
  plotted = points(tab, ".pushes")
  expect (plotted[0].y / 0.9).is_near(15.10 / 28.19, 0.01)
  expect plotted.all(it => it.y >= 0.0) and plotted[plotted.size - 30..].all(it => it.y == 0.0)
}

test "the table names each chalk's curve, and says how far the fall has taken it from that" {
  set_time_limit(120s)
  tab = open_scene(Room {}, [Ladder { chalks: Set.of([8, 0, 5]) }, Ladder { side: :right }])
  expect tab.texts(css("tbody td")) == [
    "0", "Straight line", "0.00 m",
    "5", "Circle, r = 2.00 m", "0.00 m",
    "8", "Ellipse, 3.20 × 0.80 m", "0.00 m",
  ]

  // It ends against the far wall, four meters along from where a guided ladder lies.
  tab.click("Let go")
  wait(6s)
  expect tab.texts(css("tbody td:last-child")) == ["4.00 m", "4.00 m", "4.00 m"]
  tab.click("Ladder B")
  expect tab.is_visible("The chalk of ladder B")
    and tab.has_text(css(".chalks"), "There's no chalk on it.")
}

test "two ladders each have their own chart and leaving, and the clock runs until both are done" {
  set_time_limit(120s)
  tab = open_scene(Room {}, [Ladder { lean: 900 }, Ladder { side: :right, lean: 800, length: 300 }])
  tab.click("Let go")
  wait(2s)
  expect tab.count(css("#marks-0 .leaving")) == 0
  expect points(tab, "#marks-1 .leaving .pose")[2].y.is_near(1.97, 0.02)

  // It's three quarters as heavy as the ladder whose push peaks at 28 newtons.
  tab.click("Ladder B")
  expect tab.texts(css(".wall text"))[0] == "21 N"
}

test "the foot's card doesn't borrow another joint's forces while the foot is in the air" {
  (ladder, room) = (Ladder { is_hinged: true, lean: 600, cans: Set.of([8]) }, Room { floor: 20 })
  frame = Film(ladder, room, 100).frames.find_where(it => {
    it.pose.foot.y > 0.01
      and not it.has_jolt
      and it.motion.touches.any(touch => touch.face == :floor)
  }) else panic("the foot was meant to bounce")

  tab = open_scene(room, [ladder])
  tab.click("Kick")
  wind(tab, frame)
  expect tab.is_visible("The foot is off the floor.") and tab.count(css(".foot dd")) == 0
}

test "a wall that never pushes isn't said to" {
  tab = open_scene(Room {}, [Ladder { lean: 900 }])
  tab.click("Let go")
  expect tab.attribute(css(".wall svg"), "aria-label") == "The wall's push, which peaks at 0 N"
}

test "the wall's chart ends at the first landing, even if the wall pushes again after it" {
  tab = open_lesson("Two thirds")
  tab.click("Hinged")
  tab.type("Lean", "600")
  tab.type("Floor friction", "20")
  tab.click("Let go")
  told = whole_tale(tab)
  expect told.has("0.92 s It hits the floor at 6.2 m/s.")
  expect told.last() == "1.27 s It comes to rest."
  expect tab.texts(css("[data-face=wall] text")) == ["12 N"]
  expect tab.texts(css(".wall text")).last() == "0.92 s"
  expect tab.attribute(css(".wall circle"), "cy")?.to_float() == 0.0
}
