// labels.tests has the browser measure a few scenes, and these try many more on paper.
import ../rules/film { Film }
import ../rules/scene { Ladder, Room, Strength }

// Half of a label's size in DejaVu Sans Bold, which is as wide as a system's typeface gets.
fn half_size(arrow: Arrow, lettering: F64) -> Point {
  vec2(0.696 * F64(arrow.label.size - 2) + 1.185, 1.4) * (125.0 * lettering / 2.0)
}

fn is_on_board(camera: Camera, at: Point, half: Point) -> Bool {
  (low, high) =
    ((at - half) * camera.scale + camera.shift, (at + half) * camera.scale + camera.shift)
  -500.0 <= low.x and high.x <= 8500.0 and -4900.0 <= low.y and high.y <= 500.0
}

fn expect_readable(arrows: [Arrow], camera: Camera, lettering: F64) {
  for i, arrow in arrows {
    expect is_on_board(camera, arrow.tip, vec2(67.0, 67.0))
    expect is_on_board(camera, arrow.label_at, half_size(arrow, lettering))
    for other in arrows[..i] {
      room = (arrow.label_at - other.label_at).abs()
        - half_size(arrow, lettering)
        - half_size(other, lettering)
      expect room.x > 0.0 or room.y > 0.0
    }
  }
}

fn expect_readable_fall(film: Film, side: Side, camera: Camera, lettering: F64) {
  for i, frame in film.frames {
    // A knock has the longest arrows and labels.
    if i % 16 != 0 and frame.knocks.is_empty() and i != film.last_frame() { continue }
    diagram = Diagram(frame.motion)
    arrows = lay_out(diagram, side, camera, lettering)
    expect arrows[0].kind == :weight and (arrows[0].tip - arrows[0].tail).y.is_near(1100.0, 1e-6)
    expect_readable(arrows, camera, lettering)

    // A label also has to be near its arrow, of those that the page draws. In a jolt, that's only
    // the weight.
    drawn = if frame.has_jolt and diagram.posture == :moving {
      lay_out(Diagram.jolted(frame.motion), side, camera, lettering)
    } else {
      arrows
    }

    for arrow in drawn { expect (arrow.label_at - arrow.tip).length() < 2000.0 }
  }
}

test "any ladder's arrows can be read all through its fall, on any screen and in either view" (
  ladder: Ladder,
  room: Room,
  kick: Strength?,
  is_starry: Bool,
  is_phone: Bool,
) {
  set_time_limit(120s)
  camera = if is_starry { Camera.on_corner(ladder.side) } else { Camera {} }
  lettering = if is_phone { 1.7 } else { 1.0 }
  expect_readable_fall(Film(ladder, room, kick), ladder.side, camera, lettering)
}

test "so can those of one whose landing crowds seven labels into a corner of a phone's board" {
  cans: Set<scene.Rung> = Set.of([10])
  ladder = Ladder {
    side: :right,
    length: 250,
    is_hinged: true,
    bend: 40,
    lean: 0,
    cans,
    can_mass: 11,
  }

  expect_readable_fall(Film(ladder, Room { floor: 3 }, 5), ladder.side, Camera {}, 1.7)
}

test "each force on a resting ladder has an arrow the right way, unless it rounds to nothing" (
  ladder: Ladder,
  room: Room,
  kick: Strength?,
) {
  set_time_limit(120s)
  film = Film(ladder, room, kick)
  diagram = Diagram(film.at(film.last_frame()).motion)
  if diagram.posture == :moving { return }
  arrows = lay_out(diagram, ladder.side, Camera {}, 1.0)
  expect arrows.all(it => it.label != "0 N")
  for touch in diagram.touches {
    var drawn = vec2(0.0, 0.0)
    for arrow in arrows.filter(it => it.touch == touch) {
      way = sketch.measure(ladder.side, arrow.tip) - sketch.measure(ladder.side, arrow.tail)
      newtons = arrow.label.cut(' ').0.to_float() else panic("a label starts with a number")
      drawn += way.normalize_or_zero() * newtons
    }

    expect (drawn - touch.force()).max_abs_component() < 0.501
  }
}
