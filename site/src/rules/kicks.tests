// Kicks of every strength.
import random
import vectors { vec2 }
import ./diagram { Diagram }
import ./film { Film }
import ./helpers { events, random_setup }
import ./motion { Touch }
import ./pose { Point }
import ./scene { Ladder, Room, Rung, Strength }

// It changes with the last bit of any joint's place, in any frame of these twice-kicked falls.
fn fingerprint(count: Int) -> u64 {
  var print: u64 = 0
  for i in 0..count {
    var rng = random.stream(2027, i)
    (ladder, room) = random_setup(edit rng)
    for frame in Film(ladder, room, 100).kicked_at(rng.below(200), 100).frames {
      (foot, knee, top) = (frame.pose.foot, frame.pose.knee, frame.pose.top)
      for figure in [foot.x, foot.y, knee.x, knee.y, top.x, top.y, frame.steady_push] {
        print = (print ^ figure.bits()) *% 1099511628211 +% (print >> 32)
      }
    }
  }

  print
}

test "300 falls that are kicked at 100% keep their fingerprint, to the last bit" {
  set_time_limit(120s)

  // A new value means that falls have changed, so a kept one may no longer replay as it was kept.
  expect fingerprint(300) == 296776460285431858
}

test "a foot moves just when the boot and the wall together ask too much of the floor" (
  given: Ladder,
  floor: scene.Roughness,
) {
  set_time_limit(120s)
  ladder = Ladder { ..given, is_hinged: false, lean: 450 + given.lean % 450 }

  // An icy wall's share of the weight, in percent, from the torques about the foot.
  (rails, can) = (3.0 * ladder.meters(), F64(ladder.can_mass))
  torque = rails / 2.0 + ladder.cans.keys().sum(rung => can * F64(rung) / 10.0)
  mass = rails + can * F64(ladder.cans.size)
  spare = F64(floor) - 100.0 * torque / mass / (F64(ladder.lean) / 10.0).to_radians().tan()
  below = spare.floor().to_int_clamped()
  for strength in [5, below - 1, below, below + 1].filter_map(it => Strength.of(it)) {
    if F64(strength).is_near(spare, 0.01) { continue }
    film = Film(ladder, Room { floor }, strength)
    expect (events(film) == [:kicked(strength), :stood]) == (F64(strength) < spare)

    // On a very rough floor, a foot may skip off it without ever sliding.
    expect (film.at(60).pose.foot.x > film.at(0).pose.foot.x + 1e-6) == (F64(strength) > spare)
  }
}

test "a kick that comes while the last is shoving takes over, for a fresh quarter of a second" {
  (first, second) = each((100, 10), (10, 100))
  film = Film(Ladder { lean: 700 }, Room { floor: 40 }, first).kicked_at(12, second)
  shoved = film.frames.filter(it => it.motion.boot.is_shoving())

  // The sixtieth frame of a kick ends as the boot comes off.
  expect shoved.map(it => it.motion.boot.strength)
    == List.filled(12, Strength(first)) + List.filled(59, Strength(second))
  expect events(film).any(it => it is :landed(_)) == (second == 100)
}

fn force_at(diagram: Diagram, place: Touch) -> Point {
  diagram.touch(place.joint, place.face)?.force() else vec2(0.0, 0.0)
}

// Kicks a ladder that's at rest at the end of its film, and returns whether it stayed still. If it
// did, the forces that are shown have to be those from before, during the kick and after it.
fn check_idle_kicks(film: Film, strength: Strength) -> Bool {
  end = film.last_frame()
  kicked = film.kicked_at(end, strength).kicked_at(end + 30, strength).frames[end..]
  (before, foot) = (Diagram(film.at(end).motion), film.at(end).pose.foot)
  is_idle = kicked.all(it => it.motion.is_still() and (it.pose.foot - foot).length() < 1e-8)
  if not is_idle { return false }
  for frame in kicked {
    shown = Diagram(frame.motion)
    expect shown.posture == before.posture
    for touch in shown.touches + before.touches {
      expect (force_at(shown, touch) - force_at(before, touch)).length() < 0.1
    }
  }

  true
}

test "a kick that moves nothing leaves the forces as they were" (
  ladder: Ladder,
  room: Room,
  strength: Strength,
) {
  set_time_limit(120s)
  film = Film(ladder, room, none)
  for tried in [5, strength] { _ = check_idle_kicks(film, tried) }
}

test "so it does where a wall and the floor could go on straining against each other" {
  (ladder, room, strength) = each(
    (Ladder { lean: 900 }, Room { left_wall: 89, floor: 67 }, 52),
    (
      Ladder { length: 278, lean: 605, cans: Set.of([6, 7]), can_mass: 38 },
      Room { left_wall: 65, floor: 70 },
      27,
    ),
  )
  expect check_idle_kicks(Film(ladder, room, none), strength)
}
