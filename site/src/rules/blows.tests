// These find the jolts in a fall as a camera would, from how its joints are seen to move, and hold
// the forces that are shown at each moment to that.
import ./diagram { Diagram }
import ./fall { Fall, Flight }
import ./motion { Touch }
import ./pose { Point, Pose }
import ./scene { Ladder, Room, Rung, Scene, Strength }

// A step of 1/1200 s, with the pose that it ends in. A moment is five of them.
data Step { pose: Pose, touches: List<Touch> }

// Moment m ends with step 5 * m + 1, and there are two steps to spare at each end.
fn steps_of(flight: Flight) -> List<Step> {
  var motion = copy flight.film.at(0).motion
  var found = List.filled(2, Step { pose: motion.pose(), touches: motion.touches })
  for i in 0..5 * flight.film.last_frame() + 2 {
    if i % 5 == 0 and flight.film.frames.get(i / 5 + 1)?.kick is some(strength) {
      motion.kick(strength)
    }

    motion.step()
    found.push(Step { pose: motion.pose(), touches: motion.touches })
  }

  found
}

fn Step.push_at(self, place: Touch) -> F64 {
  @touches.first_where(it => it.joint == place.joint and it.face == place.face)?.reaction.push
    else 0.0
}

// In meters a second.
fn velocity_in(steps: [Step], step: Size, touch: Touch) -> Point {
  (steps[step].pose.at(touch.joint.rung) - steps[step - 1].pose.at(touch.joint.rung)) * 1200.0
}

// Some are too near the line to say.
type Blow = nothing | unsure | jolt

fn blow_in(steps: [Step], step: Size, touch: Touch, weight: F64) -> Blow {
  (before, during) = (velocity_in(steps, step - 1, touch), velocity_in(steps, step, touch))
  arriving = max(-touch.face.outward.dot(before), -touch.face.outward.dot(during))
  push = touch.reaction.push
  is_spike = push > 5.0 * weight
    and push > 2.0 * steps[step - 1].push_at(touch)
    and push > 2.0 * min(steps[step + 1].push_at(touch), steps[step + 2].push_at(touch))
  if arriving > 0.0101 or (is_spike and touch.face.along.dot(before).abs() > 0.001) { return :jolt }
  if arriving < 0.0099 and not is_spike { :nothing } else { :unsure }
}

fn expect_only_jolts_hidden(flight: Flight) {
  rest = flight.beats.first_where(it => it.event is :stopped | :stood)?.frame else Size(99999)
  steps = steps_of(flight)
  for moment, frame in flight.film.frames {
    (shown, plain, end) = (flight.diagram(moment), Diagram(frame.motion), 5 * moment + 1)
    var blows = List<Blow>()
    for step in max(end - 4, 2)..=end {
      blows.append(steps[step].touches.map(it => blow_in(steps, step, it, plain.weight)))
    }

    if blows.has(:jolt) and moment < rest {
      expect shown.touches.is_empty() and shown != plain
      expect shown.weight == plain.weight and shown.center == plain.center
    }

    if blows.all(it => it == :nothing) or moment >= rest { expect shown == plain }

    // Whatever its cause, a great force that's there for just one step measures only the step.
    for touch in shown.touches {
      if shown.posture == :moving and touch.reaction.push > 8.0 * shown.weight {
        expect max(steps[end - 1].push_at(touch), steps[end + 1].push_at(touch))
          > touch.reaction.push / 4.0
      }
    }
  }
}

fn fall_of(ladder: Ladder, room: Room, kick: Strength?) -> Fall {
  Fall(Scene { room, ladders: [ladder] }, kick)
}

test "a moment hides its forces just when it has a jolt, until the ladder comes to rest" (
  ladder: Ladder,
  room: Room,
  kick: Strength?,
) {
  set_time_limit(120s)
  expect_only_jolts_hidden(fall_of(ladder, room, kick).flights[0])
}

test "so it does when a rough floor rocks a ladder off its wall, and it's kicked again" {
  cans: Set<Rung> = Set.of([each(2, 7)])
  ladder = Ladder { is_hinged: each(false, true), lean: each(550, 710), cans, can_mass: 30 }
  fall = fall_of(ladder, Room { left_wall: each(0, 60), floor: 89 }, 100)
  expect_only_jolts_hidden(fall.kicked_at(each(30, 400), 100).flights[0])
}

// Few generated falls jam.
test "so it does when heavy paint makes a kicked foot judder on a rough floor" {
  set_time_limit(120s)
  cans: Set<Rung> = Set.of([each(4..=9)])
  ladder = Ladder {
    is_hinged: each(false, true),
    lean: each(600, 750, 850),
    cans,
    can_mass: each(10, 40),
  }

  expect_only_jolts_hidden(
    fall_of(ladder, Room { left_wall: each(0, 90), floor: 90 }, 100).flights[0]
  )
}

test "a top that barely slides can jam on a rough wall" {
  ladder = Ladder { length: 411, is_hinged: true, bend: 52, lean: 471 }
  flight = fall_of(ladder, Room { left_wall: 90, floor: 78 }, 51).flights[0]
  expect flight.diagram(73).posture == :jolted
  expect_only_jolts_hidden(flight)
}

test "a foot that slides to a stop isn't jolted, even if it stops hard as the boot comes off" {
  gentle = fall_of(Ladder {}, Room { floor: 60 }, 100).flights[0]
  expect gentle.beats.last()?.event == :stopped and not gentle.film.frames.any(it => it.has_jolt)

  ladder = Ladder { length: 266, lean: 835, cans: Set.of([4]), can_mass: 40 }
  hard = fall_of(ladder, Room { floor: 60 }, 100).flights[0]
  shown = hard.diagram(61)
  expect (shown.touch(:foot, :floor)?.reaction.push else 0.0) > 15.0 * shown.weight
  expect hard.diagram(62).touch(:foot, :floor)?.is_sliding() == false
}

test "a joint that stays on the floor while its ladder whips round isn't jolted, however hard it presses" {
  ladder = Ladder {
    length: 297,
    is_hinged: true,
    bend: 76,
    lean: 733,
    cans: Set.of([8]),
    can_mass: 40,
  }

  flight = fall_of(ladder, Room { left_wall: 78, floor: 63 }, none).flights[0]
  shown = flight.diagram(136)
  expect (shown.touch(:foot, :floor)?.reaction.push else 0.0) > 10.0 * shown.weight
  expect_only_jolts_hidden(flight)
}

test "the boot isn't a jolt, and nor is leaving the wall" {
  flight = fall_of(Ladder {}, Room {}, 100).flights[0]
  landing = flight.landing?.frame else panic("it lands")
  expect flight.beats.any(it => it.event is :left_the_wall(_) and it.frame < landing)
  expect flight.film.frames.find_where(it => it.has_jolt) == landing
}
