// These watch a fall as a camera would. They take every speed from the poses alone, and hold the
// forces that are reported to what's seen, so they don't rely on the solver's own figures.
import vectors { vec2 }
import ./motion { Face, Motion, Touch, steps_per_second }
import ./pose { Joint, Point, Pose }
import ./scene { Ladder, Room, Strength }

const rate = F64(steps_per_second)

// The joints' velocities between two steps.
fn speeds(from: Pose, to: Pose) -> Pose {
  Pose {
    foot: (to.foot - from.foot) * rate,
    knee: (to.knee - from.knee) * rate,
    top: (to.top - from.top) * rate,
  }
}

fn mass(ladder: Ladder) -> F64 {
  3.0 * ladder.meters() + F64(ladder.can_mass * ladder.cans.size)
}

fn momentum(ladder: Ladder, speed: Pose) -> Point {
  var total = (speed.foot + speed.knee * 2.0 + speed.top) * (3.0 * ladder.meters() / 4.0)
  for rung in ladder.cans { total += speed.at(rung) * F64(ladder.can_mass) }
  total
}

// A joint that swings is seen to take a chord, and this is how much that can blur its speed.
fn blur(ladder: Ladder, speed: Pose) -> F64 {
  swing = (speed.foot - speed.knee).length_squared() + (speed.top - speed.knee).length_squared()
  swing / (ladder.meters() / 2.0) / rate
}

// One step, as it was seen.
data Sighting { pose: Pose, before: Pose, after: Pose, margin: F64, touches: List<Touch> }

// Calls `look` on each step of a fall's first three seconds.
fn watch(ladder: Ladder, room: Room, kick: Strength?, look: fn(Int, Sighting)) {
  var motion = Motion.released(ladder, room), pose = motion.pose(), before = speeds(pose, pose)
  var earlier = before
  if kick is some(strength) { motion.kick(strength) }
  for step in 0..3 * steps_per_second {
    motion.step()
    after = speeds(pose, motion.pose())

    // The simulation allows for a swing that it expects from the last two steps.
    margin = 2e-5 + max(blur(ladder, earlier), max(blur(ladder, before), blur(ladder, after)))
    look(step, Sighting { pose, before, after, margin, touches: motion.touches })
    (pose, earlier, before) = (motion.pose(), before, after)
  }
}

fn expect_lawful_touch(seen: Sighting, touch: Touch) {
  (face, rung, reaction) = (touch.face, touch.joint.rung, touch.reaction)
  slide = face.along.dot(seen.after.at(rung))
  if not touch.is_sliding() { expect slide.abs() < seen.margin }
  if slide.abs() > seen.margin {
    expect (reaction.sideways * -slide.sign()).is_near(
      F64(reaction.roughness) / 100.0 * reaction.push,
      1e-6,
    )
  }

  (arriving, leaving) =
    (-face.outward.dot(seen.before.at(rung)), face.outward.dot(seen.after.at(rung)))
  gap = face.gap(seen.pose.at(rung))
  if touch.knock == 0.0 {
    // A surface pushes only a joint that ends the step on it.
    expect (gap * rate + leaving).abs() < seen.margin
    return
  }

  // A knock comes in the step in which the joint would have gone through.
  expect touch.knock.is_near(arriving, seen.margin) and gap * rate < arriving + seen.margin
  expect leaving.abs() < seen.margin
    or (face == :floor and leaving.is_near(0.35 * arriving, 1.35 * seen.margin))
}

fn expect_lawful_fall(ladder: Ladder, room: Room, kick: Strength?) {
  watch(ladder, room, kick, (_, seen) => {
    for touch in seen.touches { expect_lawful_touch(seen, touch) }

    // The simulation ignores a surface that's 8 cm away, so no joint may cover that in a step.
    for joint in Joint.all { expect seen.after.at(joint.rung).length() / rate < 0.08 }
  })
}

test "each joint is seen to do what its surface's force says" (
  ladder: Ladder,
  room: Room,
  kick: Strength?,
) {
  set_time_limit(120s)
  expect_lawful_fall(ladder, room, kick)
}

test "so is a foot that holds while the top is stopped short" {
  ladder = Ladder { length: 253, lean: 807, cans: Set.of([9]), can_mass: 32 }
  expect_lawful_fall(ladder, Room { left_wall: 3, floor: 45 }, 100)
}

test "the reported forces are all that moves a ladder, but for a quarter second of the boot" (
  ladder: Ladder,
  room: Room,
  kick: Strength?,
) {
  set_time_limit(120s)
  weight = 9.81 * mass(ladder)
  watch(ladder, room, kick, (step, seen) => {
    var unexplained =
      (momentum(ladder, seen.after) - momentum(ladder, seen.before)) * rate + vec2(0.0, weight)
    for touch in seen.touches { unexplained -= touch.force() }

    boot = if F64(step) / rate < 0.25 { F64(kick else 0) * weight / 100.0 } else { 0.0 }
    expect unexplained.y.abs() < 0.001 and -0.001 < unexplained.x < boot + 0.001

    // The boot only eases off when one more step of it could take the foot past 3 meters a second.
    // A foot is never easier to move than a quarter of the lower half's mass.
    gain = weight / (3.0 * ladder.meters() / 8.0) / rate
    if seen.before.foot.x + gain + seen.margin < 3.0 { expect unexplained.x > boot - 0.001 }
  })
}

// The share of its speed that a joint keeps, at each of its knocks on one surface.
fn rebounds(ladder: Ladder, room: Room, kick: Strength?, joint: Joint, face: Face) -> List<F64> {
  var found = List<F64>()
  watch(ladder, room, kick, (_, seen) => {
    if seen.touches.any(it => it.joint == joint and it.face == face and it.knock > 0.0) {
      found.push(
        -face.outward.dot(seen.after.at(joint.rung)) / face.outward.dot(seen.before.at(joint.rung))
      )
    }
  })

  found
}

test "the floor gives back 35% of each knock, whatever its friction and the ladder's load" {
  ladder = Ladder { lean: 450, cans: Set.of([each(2, 8)]), can_mass: each(2, 40) }
  found = rebounds(ladder, Room { floor: each(0, 10, 60) }, 100, :top, :floor)
  expect found.size >= 3 and found.all(it => it.is_near(0.35, 0.005))
}

test "the far wall gives nothing back to a foot that glides into it" {
  found = rebounds(Ladder { lean: 600 }, Room { right_wall: each(0, 90) }, 100, :foot, :far_wall)
  expect found is [share] and share.abs() < 0.005
}

test "nor does a ladder's own wall, to a top that falls back on it" {
  found = rebounds(Ladder { lean: 800 }, Room { floor: 90 }, 100, :top, :wall)
  expect found is [share] and share.abs() < 0.005
}
