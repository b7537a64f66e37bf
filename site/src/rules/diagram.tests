// These hold the diagram of each resting ladder to statics, worked out from its pose alone.
import vectors { vec2 }
import ./film { Film }
import ./scene { Ladder, Room, Strength }
import ./story

// A force in newtons, and the rung that it acts on.
data Load { rung: F64, at: Point, force: Point }

fn loads(ladder: Ladder, pose: Pose, diagram: Diagram) -> List<Load> {
  half = vec2(0.0, -9.81 * 3.0 * ladder.meters() / 2.0)
  var found: List<Load> = [
    Load { rung: 2.5, at: pose.foot.mix(pose.knee, 0.5), force: half },
    Load { rung: 7.5, at: pose.knee.mix(pose.top, 0.5), force: half },
  ]
  can = vec2(0.0, -9.81 * F64(ladder.can_mass))
  for rung in ladder.cans {
    found.push(Load { rung: F64(rung), at: pose.at(rung), force: can })
  }

  for Touch { joint, face, reaction, .. } in diagram.touches {
    force = face.outward * reaction.push + face.along * reaction.sideways
    found.push(Load { rung: F64(joint.rung), at: pose.at(joint.rung), force })
  }

  found
}

fn expect_balance(ladder: Ladder, pose: Pose, diagram: Diagram) {
  all = loads(ladder, pose, diagram)
  expect all.sum(it => it.force.x).abs() < 0.05 and all.sum(it => it.force.y).abs() < 0.05

  // A loose hinge passes on no torque, so each half has to balance about it by itself.
  lower = all.filter(it => it.rung < 5.0).sum(it => (it.at - pose.knee).cross(it.force))
  upper = all.filter(it => it.rung > 5.0).sum(it => (it.at - pose.knee).cross(it.force))
  expect (lower + upper).abs() < 0.05
  if ladder.is_hinged { expect lower.abs() < 0.05 }
}

fn expect_lawful_touches(ladder: Ladder, room: Room, pose: Pose, diagram: Diagram) {
  for touch in diagram.touches {
    roughness = room.roughness(match touch.face {
      :wall => ladder.side.wall
      :floor => :floor
      :far_wall => ladder.side.far_wall
    })

    expect touch.face.gap(pose.at(touch.joint.rung)).abs() < 0.001
    expect (touch.point - pose.at(touch.joint.rung)).length() < 0.001
    expect touch.reaction.sideways.abs() <= F64(roughness) / 100.0 * touch.reaction.push
    expect not touch.is_sliding()
  }
}

// The ends of whatever lies flat touch only the floor, and each uses the same part of its grip.
fn expect_no_strain(pose: Pose, diagram: Diagram) {
  lying = diagram.touches.filter(it => pose.knee.y < 1e-4 and it.point.y < 1e-4)
  for touch in lying {
    expect touch.face == :floor
    part = touch.reaction.sideways / touch.reaction.push
    expect part.is_near(lying[0].reaction.sideways / lying[0].reaction.push, 1e-6)
    if max(pose.foot.y, pose.top.y) < 1e-4 { expect part == 0.0 }
  }
}

// Checks every frame from "It comes to rest." or "It stays put." on.
fn expect_statics_at_rest(ladder: Ladder, room: Room, film: Film) {
  ending = story.beats(film).first_where(it => it.event is :stopped | :stood) else return
  for frame in film.frames[ending.frame..] {
    diagram = Diagram(frame.motion)
    expect diagram.posture != :moving
    expect_no_strain(frame.pose, diagram)
    expect_balance(ladder, frame.pose, diagram)
    expect_lawful_touches(ladder, room, frame.pose, diagram)
  }
}

test "a ladder at rest is shown in balance, and nothing that lies flat is strained" (
  ladder: Ladder,
  room: Room,
  kick: Strength?,
) {
  set_time_limit(120s)
  expect_statics_at_rest(ladder, room, Film(ladder, room, kick))
}

// Generated scenes seldom end with a half on a rough wall, or with an end wedged in a corner.
test "so is one that's let go low down, on rough surfaces" {
  ladder = Ladder {
    is_hinged: each(false, true),
    lean: each(0, 20, 300, 600),
    cans: Set.of([2, 9]),
  }

  room = Room { left_wall: each(10, 90), floor: each(10, 20, 90) }
  expect_statics_at_rest(ladder, room, Film(ladder, room, none))
}

test "a flat ladder is unstrained before another kick, and while that presses it on a wall" {
  (ladder, room) = (Ladder { length: 450, lean: 780 }, Room { floor: 5, right_wall: 60 })

  // The second kick closes the last gap, so the third moves nothing.
  film = Film(ladder, room, 100).kicked_at(1000, 100).kicked_at(1500, 100)
  for frame in film.frames[1400..] {
    expect frame.motion.is_still() and frame.pose.foot.x.is_near(8.0, 1e-6)
    expect_no_strain(frame.pose, Diagram(frame.motion))
    expect_balance(ladder, frame.pose, Diagram(frame.motion))
  }
}

test "a ladder that's about to slip is shown with the forces that it's about to feel" {
  released = Motion.released(Ladder { is_hinged: each(false, true), lean: 600 }, Room { floor: 20 })
  expect Diagram(released).posture == :moving and Diagram(released).touches == released.touches
}

test "a ladder that leans by a hair isn't taken for a flat one" {
  ladder = Ladder { length: 250, lean: 1, cans: Set.of([0]), can_mass: 40 }
  diagram = Diagram(Motion.released(ladder, Room { left_wall: 90, floor: 90 }))
  expect diagram.posture == :resting and diagram.touch(:top, :floor) is none
  expect (diagram.touch(:foot, :floor)?.reaction.sideways else 0.0) < -30.0
}

test "a floor that can't give a flat half its share isn't shown giving less" {
  // The upper half leans on the wall with 12 newtons, and the floor bears 118.
  ladder = Ladder { is_hinged: true, lean: 600 }
  fallen = Film(ladder, Room { floor: 20 }, none).at(9999).motion
  touches = resting_touches(fallen) else panic("it has come to rest")
  expect half_flat_touches(fallen, touches, :foot) is not none
  expect half_flat_touches(Motion.released(ladder, Room { floor: 5 }), touches, :foot) is none
}

test "a joint isn't shown slipping on a ladder that has come to rest, by rounding" {
  ladder = Ladder { length: 445, is_hinged: true, bend: 66, lean: 56 }
  expect_statics_at_rest(ladder, Room { floor: 90 }, Film(ladder, Room { floor: 90 }, none))
}

test "a ladder is shown in balance even when the jolt that stopped it takes a few steps to fade" {
  (ladder, room) = each(
    (
      Ladder {
        length: 397,
        is_hinged: true,
        bend: 11,
        lean: 738,
        cans: Set.of([10, 4]),
        can_mass: 9,
      },
      Room { left_wall: 12, floor: 10, right_wall: 11 },
    ),
    (
      Ladder { length: 409, is_hinged: true, bend: 44, lean: 383, cans: Set.of([0]), can_mass: 37 },
      Room { floor: 31, right_wall: 30 },
    ),
  )

  expect_statics_at_rest(ladder, room, Film(ladder, room, none))
}
