// These find the jolts in a fall as a camera would, from how its joints are seen to move, and hold
// the forces that are shown at each moment to that.
import ./diagram { Diagram }
import ./fall { Fall, Flight }
import ./scene { Ladder, Room, Rung, Scene, Strength }

// For each moment, the greatest speed in meters a second at which a joint was seen coming at a
// surface that pushed it. A moment is five steps of 1/1200 s.
fn arrivals(flight: Flight) -> List<F64> {
  var motion = copy flight.film.at(0).motion, found: List<F64> = [0.0]
  var earlier = motion.pose(), before = motion.pose()
  for frame in flight.film.frames[1..] {
    if frame.kick is some(strength) { motion.kick(strength) }
    var fastest = 0.0
    for _ in 0..5 {
      motion.step()
      after = motion.pose()
      for touch in motion.touches {
        gaps = [earlier, before, after].map(pose => touch.face.gap(pose.at(touch.joint.rung)))
        fastest = max(fastest, max(gaps[0] - gaps[1], gaps[1] - gaps[2]) * 1200.0)
      }

      (earlier, before) = (before, after)
    }

    found.push(fastest)
  }

  found
}

fn expect_only_jolts_hidden(flight: Flight) {
  rest = flight.beats.first_where(it => it.event is :stopped | :stood)?.frame else Size(99999)
  for moment, speed in arrivals(flight) {
    (shown, plain) = (flight.diagram(moment), Diagram(flight.film.at(moment).motion))
    if speed > 0.0101 and moment < rest {
      expect shown.touches.is_empty() and shown != plain
      expect shown.weight == plain.weight and shown.center == plain.center
    }

    if speed < 0.0099 or moment >= rest { expect shown == plain }
  }
}

fn fall_of(ladder: Ladder, room: Room, kick: Strength?) -> Fall {
  Fall(Scene { room, ladders: [ladder] }, kick)
}

test "a moment hides its forces just when it has a jolt, until the ladder comes to rest" (
  ladder: Ladder,
  room: Room,
  kick: Strength?,
) {
  set_time_limit(120s)
  expect_only_jolts_hidden(fall_of(ladder, room, kick).flights[0])
}

test "so it does when a rough floor rocks a ladder off its wall, and it's kicked again" {
  cans: Set<Rung> = Set.of([each(2, 7)])
  ladder = Ladder { is_hinged: each(false, true), lean: each(550, 710), cans, can_mass: 30 }
  fall = fall_of(ladder, Room { left_wall: each(0, 60), floor: 89 }, 100)
  expect_only_jolts_hidden(fall.kicked_at(each(30, 400), 100).flights[0])
}

test "a joint that stays on the floor while its ladder whips round isn't jolted, however hard it presses" {
  ladder = Ladder {
    length: 297,
    is_hinged: true,
    bend: 76,
    lean: 733,
    cans: Set.of([8]),
    can_mass: 40,
  }

  flight = fall_of(ladder, Room { left_wall: 78, floor: 63 }, none).flights[0]
  shown = flight.diagram(136)
  expect (shown.touch(:foot, :floor)?.reaction.push else 0.0) > 10.0 * shown.weight
  expect_only_jolts_hidden(flight)
}

test "the boot isn't a jolt, and nor is leaving the wall" {
  flight = fall_of(Ladder {}, Room {}, 100).flights[0]
  landing = flight.beats.first_where(it => it.event is :landed(_))?.frame else panic("it lands")
  expect flight.beats.any(it => it.event is :parted(_) and it.frame < landing)
  expect flight.film.frames.find_where(it => it.has_jolt) == landing
}
