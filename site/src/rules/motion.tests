// These compare the simulation with answers that are worked out on paper.
import ./body { gravity }
import ./diagram { Diagram }
import ./scene { Lean, Rung, Strength }

fn Motion.run(edit self, seconds: F64) {
  for _ in 0..(seconds * F64(steps_per_second)).to_int_clamped() { @step() }
}

fn force_on(motion: Motion, joint: Joint, face: Face) -> (F64, F64) {
  touch = motion.touch(joint, face) else return (0.0, 0.0)
  (touch.reaction.push, touch.reaction.sideways)
}

// How far the foot goes in the quarter second after the ladder is let go.
fn foot_travel(ladder: Ladder, room: Room) -> F64 {
  var motion = Motion.released(ladder, room)
  start = motion.pose().foot
  motion.run(0.25)
  (motion.pose().foot - start).length()
}

test "an icy wall pushes a standing ladder with half its weight times the cotangent" {
  motion = Motion.released(Ladder { lean: 600 }, Room { floor: 60 })
  (weight, thrust) = (12.0 * gravity, 6.0 * gravity / 3.0.sqrt())
  (wall, floor) = (force_on(motion, :top, :wall), force_on(motion, :foot, :floor))
  expect wall.0.is_near(thrust, 1e-4) and wall.1 == 0.0
  expect floor.0.is_near(weight, 1e-4) and floor.1.is_near(-thrust, 1e-4)
}

// With its center of mass a share s of the way up, a ladder stands if the tangent of its lean is at
// least (s - (1 - s) * floor * wall) / floor.
fn least_standing_tangent(ladder: Ladder, room: Room) -> F64 {
  rails = 3.0 * ladder.meters()
  var mass = rails, moment = rails / 2.0
  for rung in ladder.cans {
    mass += F64(ladder.can_mass)
    moment += F64(ladder.can_mass) * F64(rung) / 10.0
  }

  wall = F64(if ladder.side == :left { room.left_wall } else { room.right_wall }) / 100.0
  (share, floor) = (moment / mass, F64(room.floor) / 100.0)
  (share - (1.0 - share) * floor * wall) / floor
}

test "a foot slips just below the textbook's angle, and holds just above it" (
  given: Ladder,
  room: Room,
) {
  degrees = least_standing_tangent(given, room).atan().to_degrees()
  if not (2.0 < degrees < 88.0) { return }
  steep = Lean((degrees * 10.0 + 0.2).ceil().to_int_clamped())
  flat = Lean((degrees * 10.0 - 0.2).floor().to_int_clamped())
  expect foot_travel(Ladder { ..given, is_hinged: false, lean: steep }, room) < 1e-9
  expect foot_travel(Ladder { ..given, is_hinged: false, lean: flat }, room) > 1e-7
}

// The top's height at the wall's last push, as a share of its starting height.
fn leaving_share(ladder: Ladder) -> F64 {
  var motion = Motion.released(ladder, Room {})
  start = motion.pose().top.y
  var last = start
  while motion.touch(:top, :wall) is some(touch) {
    last = touch.point.y
    motion.step()
  }

  last / start
}

test "on ice, a balanced ladder leaves the wall at two thirds of its starting height" {
  ladder = Ladder { lean: each(300, 600, 850), length: each(250, 450) }
  expect leaving_share(ladder).is_near(2.0 / 3.0, 0.003)
  expect leaving_share(Ladder { ..ladder, cans: Set.of([1, 9]) }).is_near(2.0 / 3.0, 0.003)
}

// The wall's push is what speeds the center of mass sideways. So the ladder leaves at the lean
// where a ladder that was tied to the wall would have its greatest sideways speed.
test "with a can off center, it leaves when the wall would have to pull" {
  rung = each(1, 9)
  at = F64(rung) / 10.0
  center = (12.0 * 0.5 + 10.0 * at) / 22.0
  spread = (12.0 / 3.0 + 10.0 * at * at) / 22.0 - center * center
  start = 60.0.to_radians().sin()
  fastest = List.filled_by(1000, i => i).max_by(thousandths => {
    rise = start * F64(thousandths) / 1000.0
    inertia = spread + ((1.0 - center) * rise).powi(2) + center * center * (1.0 - rise * rise)
    rise * rise * (start - rise) / inertia
  }) else panic("the range is empty")

  expect leaving_share(Ladder { lean: 600, cans: Set.of([rung]) })
    .is_near(F64(fastest) / 1000.0, 0.004)
}

test "once it has left an icy wall, nothing changes a ladder's sideways speed" {
  var motion = Motion.released(Ladder { lean: 600 }, Room {})
  while motion.touch(:top, :wall) is not none { motion.step() }

  // The center leaves with a speed of sin(lean) * sqrt(g * height) / 3.
  speed = motion.velocity.x
  expect speed.is_near((gravity * 12.0.sqrt()).sqrt() * 3.0.sqrt() / 6.0, 0.005)
  motion.run(1.0)
  expect motion.velocity.x.is_near(speed, 1e-9) and motion.pose().top.x > 0.5
}

test "a hinged ladder stands as an arch, if the floor can take its thrust" {
  // The halves rise at 70 and 40 degrees, and each weighs 6 kilograms.
  arch = Ladder { is_hinged: true, bend: 30, lean: 550 }
  thrust = 6.0 * gravity / (70.0.to_radians().tan() - 40.0.to_radians().tan())
  expect force_on(Motion.released(arch, Room { left_wall: 60, floor: 60 }), :top, :wall).0
    .is_near(thrust, 1e-3)

  // The floor carries 90.2 + 29.4 newtons less 5.3, so it needs a friction of 0.27.
  expect foot_travel(arch, Room { left_wall: 60, floor: 28 }) < 1e-9
  expect foot_travel(arch, Room { left_wall: 60, floor: 26 }) > 1e-4
}

// Whatever happens, the surfaces don't give way, and only the boot adds energy.
fn expect_lawful_kick(ladder: Ladder, room: Room, strength: Strength = 100) {
  var motion = Motion.released(ladder, room)
  motion.kick(strength)
  var energy = motion.energy()
  for _ in 0..2 * steps_per_second {
    is_shoved = motion.boot.is_shoving()
    motion.step()
    if is_shoved { energy = motion.energy() }
    pose = motion.pose()
    for point in [pose.foot, pose.knee, pose.top] {
      for face in Face.all { expect face.gap(point) > -1e-3 }
    }

    expect motion.energy() < energy * 1.002 + 1e-9
    for touch in motion.touches {
      if touch.reaction.grip == :holding { expect touch.slide.abs() < 1e-4 }
      expect touch.reaction.sideways * touch.slide <= 1e-4 * touch.reaction.push
    }
  }
}

test "a kicked ladder stays in the room, and obeys its contacts" (
  ladder: Ladder,
  room: Room,
  strength: Strength,
) {
  set_time_limit(120s)
  expect_lawful_kick(ladder, room)
  expect_lawful_kick(ladder, room, strength: strength)
}

test "so does one that lands on both ends at once" {
  ladder = Ladder { side: :right, length: 265, lean: 590, cans: Set.of([6, 7]), can_mass: 23 }
  expect_lawful_kick(ladder, Room { floor: 61, right_wall: 55 })
}

test "so does a loaded one whose foot is forced along a rough floor" {
  ladder = Ladder { lean: each(600, 750, 850), cans: Set.of([each(0..=10)]), can_mass: 40 }
  expect_lawful_kick(ladder, Room { left_wall: 90, floor: each(60, 90) })
}

test "a heavy top that whips round its hinge gains no energy" {
  cans: Set<Rung> = Set.of([2, 9, 10])
  ladder = Ladder { length: 250, is_hinged: true, bend: 11, lean: 0, cans, can_mass: 28 }
  var motion = Motion.released(ladder, Room {})
  motion.velocity = Coordinates { lower: -13.0, upper: 8.0 }
  energy = motion.energy()
  for _ in 0..100 {
    motion.step()
    expect motion.energy() < energy * 1.002
  }
}

test "a hard knock on a rough floor gains no energy" {
  ladder = Ladder {
    length: 324,
    is_hinged: true,
    bend: 90,
    lean: 696,
    cans: Set.of([each(0..=10)]),
    can_mass: 40,
  }

  var motion = Motion.released(ladder, Room { left_wall: 90, floor: 90 })
  for _ in 0..steps_per_second {
    before = motion.energy()
    motion.step()
    expect motion.energy() < before * 1.002 + 1e-9
  }
}

test "each wall has its own roughness, whichever one the ladder leans on" {
  motion = Motion.released(
    Ladder { side: each(scene.Side.left, :right) },
    Room { left_wall: 10, right_wall: 20 },
  )
  expect (motion.roughness(:wall), motion.roughness(:far_wall))
    == if motion.side == :left { (10, 20) } else { (20, 10) }
}

// A bare hinged ladder that's put down with its hinge on the floor, as few falls would leave it.
fn kneeling(knee_x: F64, lower_degrees: F64, upper_degrees: F64) -> Diagram {
  var motion = Motion.released(Ladder { is_hinged: true }, Room { floor: 90 })
  motion.place = Coordinates {
    lower: lower_degrees.to_radians(),
    upper: upper_degrees.to_radians(),
  }

  knee = motion.pose().knee
  motion.place += Coordinates { x: knee_x - knee.x, y: -knee.y }
  Diagram(motion)
}

fn is_shown(diagram: Diagram, joint: Joint, face: Face, x: F64, y: F64) -> Bool {
  touch = diagram.touch(joint, face) else return false
  (touch.force() - vec2(x, y)).length() < 0.02
}

// Each half weighs 58.86 newtons. At 45 degrees, an icy wall pushes one with half of that.
test "when it's the upper half that lies flat, the top and the hinge share the friction" {
  diagram = kneeling(2.0.sqrt(), -135.0, 180.0)
  expect diagram.touches.size == 3 and is_shown(diagram, :foot, :wall, 29.43, 0.0)
  expect is_shown(diagram, :top, :floor, -7.36, 29.43)
  expect is_shown(diagram, :knee, :floor, -22.07, 88.29)
}

test "a folded ladder that leans on its hinge has no flat half to share with" {
  diagram = kneeling(2.0.sqrt(), -135.0, 45.0)
  expect diagram.touches.size == 3 and is_shown(diagram, :knee, :floor, -58.86, 117.72)
}

// The top of a flat ladder's first bounce, when it's dropped from this many meters.
fn bounce_height(drop: F64) -> F64 {
  var motion = Motion.released(Ladder { is_hinged: each(false, true) }, Room { floor: 30 })
  motion.place = Coordinates { x: 4.0, y: drop }
  motion.step()
  while motion.touches.is_empty() { motion.step() }

  var highest = 0.0
  for _ in 0..steps_per_second {
    motion.step()
    highest = max(highest, motion.center().y)
  }

  highest
}

test "a ladder that's dropped flat from two meters bounces to 0.35 squared of that" {
  // It may turn round as much as one step's travel above the floor, which is five millimeters.
  expect bounce_height(2.0).is_near(0.245 + 0.002, 0.004)
}

test "one that arrives at under half a meter a second just settles" {
  // These drops arrive at 0.48 and 0.52 meters a second.
  expect bounce_height(0.0118) < 1e-9 and bounce_height(0.0138) > 0.001
}

// A whole fall is worked out before it's played, and the page is frozen until then. A search takes
// it about a hundredth of a second.
fn expect_few_searches(take motion: Motion) {
  motion.run(10.0)
  expect motion.searches.count < 500
}

test "no fall needs the search at step after step" (ladder: Ladder, room: Room, kick: Strength?) {
  set_time_limit(120s)
  var motion = Motion.released(ladder, room)
  if kick is some(strength) { motion.kick(strength) }
  expect_few_searches(motion)
}

// Few falls end like this, with all three joints nearly touching one wall and two on the floor.
test "nor does a ladder that stands folded in a corner" (given: Ladder, room: Room) {
  set_time_limit(120s)
  ladder = Ladder { ..given, is_hinged: true }
  var motion = Motion.released(ladder, Room { ..room, floor: each(0, 1, room.floor) })
  slope = 90.02.to_radians()
  motion.place = Coordinates { lower: slope, upper: -slope }
  top = motion.pose().top
  motion.place += Coordinates { x: room_width - top.x, y: -top.y }
  expect_few_searches(motion)
}
