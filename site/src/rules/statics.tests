// These work out from its pose alone whether any lawful forces can hold a ladder against a kick,
// and hold the simulation to that. They share no code with the solver.
import vectors { vec2 }
import ./film { Film }
import ./motion { Motion }
import ./pose { Point, Pose }
import ./scene { Ladder, Room, Rung, Strength }

// A force across and up, its torque about the knee, and the part of that which a loose hinge leaves
// to the lower half. A ladder balances when all four come to nothing.
data Load { x: F64, y: F64, torque: F64, lower_torque: F64 }
Load is vector

fn Load.dot(self, other: Load) -> F64 {
  @x * other.x + @y * other.y + @torque * other.torque + @lower_torque * other.lower_torque
}

data Stand { ladder: Ladder, room: Room, pose: Pose }

fn Stand.load(self, rung: F64, at: Point, force: Point) -> Load {
  torque = (at - @pose.knee).cross(force)
  lower_torque = if @ladder.is_hinged and rung < 5.0 { torque } else { 0.0 }
  Load { x: force.x, y: force.y, torque, lower_torque }
}

// What the surfaces have to give, in weights of the ladder.
fn Stand.wanted(self, percent: Int) -> Load {
  (half, can) = (1.5 * @ladder.meters(), F64(@ladder.can_mass))
  up = vec2(0.0, 1.0) / (2.0 * half + can * F64(@ladder.cans.size))
  var total = @load(0.0, @pose.foot, vec2(-F64(percent) / 100.0, 0.0))
    + @load(2.5, @pose.foot.mix(@pose.knee, 0.5), up * half)
    + @load(7.5, @pose.knee.mix(@pose.top, 0.5), up * half)
  for rung in @ladder.cans { total += @load(F64(rung), @pose.at(rung), up * can) }
  total
}

// For each surface that's within reach of a joint, a push with all of its friction each way.
fn Stand.extremes(self, grip: F64, reach: F64) -> List<Load> {
  rungs: List<Rung> = if @ladder.is_hinged { [0, 5, 10] } else { [0, 10] }
  var found = List<Load>()
  for rung in rungs {
    at = @pose.at(rung)
    for (gap, out, friction) in [
      (at.y, vec2(0.0, 1.0), @room.floor),
      (at.x, vec2(1.0, 0.0), @room.roughness(@ladder.side.wall)),
      (8.0 - at.x, vec2(-1.0, 0.0), @room.roughness(@ladder.side.far_wall)),
    ] {
      if gap > reach { continue }
      drag = vec2(out.y, -out.x) * (grip * F64(friction) / 100.0)
      found.extend([@load(F64(rung), at, out + drag), @load(F64(rung), at, out - drag)])
    }
  }

  found
}

// Whether it's a sum of just these parts, with none reversed, by Gram and Schmidt's method.
fn is_made_of(wanted: Load, parts: [Load]) -> Bool {
  var axes = List<Load>()
  for part in parts {
    var axis = part
    for earlier in axes { axis -= earlier * (axis.dot(earlier) / earlier.dot(earlier)) }

    if axis.dot(axis) < 1e-12 { return false }
    axes.push(axis)
  }

  var left = wanted
  for i, axis in reverse axes {
    amount = left.dot(axis) / axis.dot(axis)
    if amount < 0.0 { return false }
    left -= parts[i] * amount
  }

  left.dot(left) < 1e-22
}

fn Stand.can_hold(self, percent: Int, grip: F64, reach: F64) -> Bool {
  (wanted, extremes) = (@wanted(percent), @extremes(grip, reach))
  for choice in 1..1 << extremes.size {
    var parts = List<Load>()
    for i, extreme in extremes {
      if (choice >> i) & 1 == 1 { parts.push(extreme) }
    }

    if parts.size <= 4 and is_made_of(wanted, parts) { return true }
  }

  false
}

// Between these two, a ladder is too near its limit to say.
fn Stand.surely_holds(self, percent: Int) -> Bool { @can_hold(percent, 0.999, 1e-9) }
fn Stand.may_hold(self, percent: Int) -> Bool { @can_hold(percent, 1.001, 1e-6) }

// Whether it keeps still all through the kick, and for a while after it.
fn withstands(take motion: Motion, strength: Strength) -> Bool {
  motion.kick(strength)
  for _ in 0..400 {
    motion.step()
    if not motion.is_still() { return false }
  }

  true
}

// Tries the hardest kick that statics says it can hold, some gentler ones, and one that's too hard.
fn expect_as_statics_says(ladder: Ladder, room: Room, motion: Motion) {
  stand = Stand { ladder, room, pose: motion.pose() }
  if not motion.is_still() or not stand.surely_holds(0) { return }
  hardest = List.filled_by(100, i => i + 1).partition_point(it => stand.surely_holds(it))
  for strength in [hardest / 2, hardest * 3 / 4, hardest].filter_map(it => Strength.of(it)) {
    expect withstands(motion, strength)
  }

  if Strength.of(hardest + 1) is some(harder) and not stand.may_hold(harder) {
    expect not withstands(motion, harder)
  }
}

test "a leaning ladder stays put under just those kicks that its surfaces can hold" (
  given: Ladder,
  walls: Room,
) {
  set_time_limit(120s)

  // Few generated ladders stand, so each is tried at several leans, and on a rough floor too.
  for lean in [given.lean, 550, 700, 850] {
    for floor in [walls.floor, 90] {
      (ladder, room) = (Ladder { ..given, lean }, Room { ..walls, floor })
      expect_as_statics_says(ladder, room, Motion.released(ladder, room))
    }
  }
}

test "so does one that has come to rest after a fall" (
  ladder: Ladder,
  room: Room,
  kick: Strength?,
) {
  set_time_limit(120s)
  expect_as_statics_says(ladder, room, Film(ladder, room, kick).at(9999).motion)
}

test "so does a hinged one that has ended up folded against its wall, or kneeling at it" {
  (length, bend, lean, cans, wall, floor): (Int, Int, Int, List<Rung>, Int, Int) =
    each((427, 29, 695, [9, 10], 0, 39), (260, 11, 563, [], 90, 90))
  ladder = Ladder { length, is_hinged: true, bend, lean, cans: Set.of(cans), can_mass: 6 }
  room = Room { left_wall: wall, floor }
  rested = Film(ladder, room, none).at(9999)
  expect Stand { ladder, room, pose: rested.pose }.surely_holds(30)
  expect_as_statics_says(ladder, room, rested.motion)
}

test "a ladder that stops while a gentle kick is still shoving doesn't set off again" {
  ladder = Ladder { length: 423, lean: 736, cans: Set.of([9]), can_mass: 40 }
  room = Room { left_wall: 71, floor: 68 }
  frames = Film(ladder, room, 100).kicked_at(6, 27).frames[1..]
  stop = frames.find_where(it => it.motion.is_still()) else panic("it stops")
  expect frames[stop].motion.boot.is_shoving()
  expect Stand { ladder, room, pose: frames[stop].pose }.surely_holds(27)
  expect frames[stop..].all(it => it.motion.is_still())
}
