import ./motion { Motion, steps_per_second }
import ./scene { Ladder, Room, Strength }

// On this floor the steep ladder stands, even after a kick, and the other one slips.
const steep = Ladder { lean: 800 }
const shallow = Ladder { side: :right, lean: 300 }

fn fall_of(ladders: List<Ladder>, kick: Strength?) -> Fall {
  Fall(Scene { room: Room { floor: 70 }, ladders }, kick)
}

test "each ladder falls as it would alone, and gets every kick" {
  together = fall_of([steep, shallow], 100).kicked_at(100, 100)
  for i, ladder in [steep, shallow] {
    expect together.flights[i] == fall_of([ladder], 100).kicked_at(100, 100).flights[0]
    expect together.flights[i].beats.filter(it => it.event == :kicked(100)).map(it => it.frame)
      == [0, 100]
  }
}

test "a kick takes away those at its own moment and later, and the rest give the same fall again" {
  // The steep ladder's film has ended by frame 700, so that kick follows a pause.
  (frames, kicks): (List<Size>, List<Size>) = each(
    ([], []),
    ([0], [0]),
    ([0, 1, 2], [0, 1, 2]),
    ([120, 120], [120]),
    ([30, 700, 90], [30, 90]),
    ([0, 700], [0, 700]),
  )
  var fall = fall_of([steep, shallow], none)
  for frame in frames { fall = fall.kicked_at(frame, 100) }
  expect fall.kicks() == kicks.map(frame => Kick { frame, strength: 100 })
  expect Fall.with_kicks(fall.scene, fall.kicks()) == fall
}

test "each kick has its own strength, and one at the same moment replaces it" {
  fall = fall_of([steep, shallow], 40).kicked_at(12, 90).kicked_at(12, 5)
  expect fall.kicks() == [Kick { frame: 0, strength: 40 }, Kick { frame: 12, strength: 5 }]
}

test "a kick that comes after a gliding ladder's recording has run out is given again too" {
  glider = Ladder { length: 250, lean: 20 }
  fall = Fall(Scene { room: Room {}, ladders: [glider] }, none)
  expect fall.flights[0].beats.last()?.event == :cut_off
  expect Fall.with_kicks(fall.scene, [Kick { frame: 2500, strength: 100 }])
    == fall.kicked_at(2500, 100)
}

type KickFrame = Int where 0 <= it <= 600
type Kicks = List<(KickFrame, Strength)> where it.size <= 3

test "any fall can be had again from its scene and its kicks" (
  ladder: Ladder,
  room: Room,
  kick: Strength?,
  later: Kicks,
) {
  set_time_limit(120s)
  var fall = Fall(Scene { room, ladders: [ladder] }, kick)
  for (frame, strength) in later { fall = fall.kicked_at(frame, strength) }
  expect Fall.with_kicks(fall.scene, fall.kicks()) == fall
}

test "it's a standstill only if every ladder stands" {
  expect fall_of([steep, steep], none).is_standstill()
  expect not fall_of([steep, shallow], none).is_standstill()
  expect not fall_of([steep], 100).is_standstill()
}

test "there's a leaner to kick again while any ladder is still on its wall" {
  expect fall_of([shallow, steep], none).has_leaner(2400)
  expect fall_of([shallow], none).has_leaner(0) and not fall_of([shallow], none).has_leaner(2400)
}

test "a top that settles back on its wall doesn't flatten the rest of the wall's chart" {
  // The ladder weighs 132 newtons.
  scene = Scene { room: Room { floor: 60 }, ladders: [Ladder { length: 450, lean: 485 }] }
  peak = Fall(scene, 100).flights[0].wall_pushes.filter_map(push => push).max() else 0.0
  expect 30.0 < peak < 132.0
}

// Each point stands for a frame, so it can't show much more than the wall gave on average in that
// frame. And where the push hardly changed, the point has to show it.
fn expect_fair_chart(ladder: Ladder, room: Room, kick: Strength?) {
  plotted = Fall(Scene { room, ladders: [ladder] }, kick).flights[0].wall_pushes
  var moving = Motion.released(ladder, room)
  margin = 0.02 * moving.body.weight()
  if kick is some(strength) { moving.kick(strength) }
  for figure in plotted[1..] {
    var pushes = List<F64>()
    for _ in 0..steps_per_second / film.frames_per_second {
      moving.step()
      pushes.push(moving.touch(:top, :wall)?.reaction.push else 0.0)
    }

    // A frame that ends at rest is held to its arrows instead, in the last test.
    if moving.is_still() { continue }

    // Flight claims that only a jolt has no figure.
    point = figure else continue
    average = pushes.sum() / F64(pushes.size)
    expect point < 1.25 * average + margin
    if pushes.all(it => it.is_near(average, margin)) { expect point.is_near(average, 2.0 * margin) }
  }
}

test "the wall's chart shows each push that lasts, and no more push than the wall gave" (
  ladder: Ladder,
  room: Room,
  kick: Strength?,
) {
  set_time_limit(120s)
  expect_fair_chart(ladder, room, kick)
}

test "so does the chart of a ladder that a rough floor rocks off its wall and back" {
  ladder = Ladder { lean: each(450, 550, 650, 750), cans: Set.of([each(2, 7)]), can_mass: 30 }
  expect_fair_chart(ladder, Room { left_wall: each(0, 60), floor: each(60, 90) }, 100)
}

test "the chart shows no push from the wall on a ladder that has sunk gently flat" {
  ladder = Ladder { length: 441, lean: 1 }
  scene = Scene { room: Room { left_wall: 90, floor: 58 }, ladders: [ladder] }
  flight = Fall(scene, none).flights[0]
  expect flight.film.at(9999).pose.top.y < 1e-6 and flight.wall_pushes.last() == some(some(0.0))
}

test "the chart of a ladder at rest agrees with its arrows" (
  given: Ladder,
  room: Room,
  kick: Strength?,
) {
  set_time_limit(120s)

  // The chart ends at a landing, so only a ladder that stands or starts low is charted at rest.
  ladder = Ladder { ..given, lean: each(given.lean, 0, 1, 10) }
  flight = Fall(Scene { room, ladders: [ladder] }, kick).flights[0]
  for frame, figure in flight.wall_pushes {
    point = figure else continue
    shown = Diagram(flight.film.at(frame).motion)
    if shown.posture != :moving {
      expect point.is_near(shown.touch(:top, :wall)?.reaction.push else 0.0, 0.5)
    }
  }
}
