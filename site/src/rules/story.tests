import ./helpers { events }

test "on ice, a ladder slips, leaves its wall at two thirds, lands and stops" {
  expect events(Film(Ladder { lean: 600 }, Room {}, none))
      is [:slipped, :left_the_wall(leaving), :landed(speed), :stopped]
    and leaving.share.is_near(2.0 / 3.0, 0.002)
    and leaving.height.is_near(2.31, 0.01)
    // It lands with all its energy but for the sideways glide: v * v = 3 g h (1 - sin^2 / 9).
    and speed.is_near(9.667, 0.02)
}

test "a ladder that holds just stands" {
  expect events(Film(Ladder {}, Room { floor: 60 }, none)) == [:stood]
}

test "a rough floor catches a kicked foot" {
  expect events(Film(Ladder {}, Room { floor: 60 }, 100)) == [:kicked(100), :slipped, :stopped]
}

test "a foot that's stopped short rocks the top off the wall and back" {
  expect events(Film(Ladder {}, Room { floor: 90 }, 100))
    is [:kicked(100), :slipped, :left_the_wall(_), :returned, :stopped]
}

test "a ladder that's already flat has no height to leave from" {
  expect not events(Film(Ladder { lean: 0 }, Room {}, 100)).any(it => it is :left_the_wall(_))
}

test "a bare ladder at 60 degrees needs a friction of half its cotangent, which is 0.289" {
  ladder = Ladder { lean: 600 }
  expect least_floor(ladder, Room {}) == 29
  expect forecast(Motion.released(ladder, Room { floor: 29 })) == :stands
  expect forecast(Motion.released(ladder, Room { floor: 28 })) == :slips
}

test "a hinged ladder buckles on any floor, if its top can't grip the wall" {
  ladder = Ladder { is_hinged: true, lean: 600, bend: 50 }
  expect least_floor(ladder, Room {}) is none
  expect forecast(Motion.released(ladder, Room { floor: 90 })) == :buckles
}

test "the forecast agrees with the film" (ladder: Ladder, room: Room) {
  set_time_limit(120s)
  stands = forecast(Motion.released(ladder, room)) == :stands
  expect stands == (events(Film(ladder, room, none)) == [:stood])
}

test "a ladder that's only a hair from balance isn't forecast to stay put" {
  // On an icy wall this arch balances at 45 degrees. A tenth of a degree lower, it takes two
  // seconds to be seen to move.
  (ladder, room) = (Ladder { is_hinged: true, bend: 30, lean: 449 }, Room { floor: 60 })
  expect events(Film(ladder, room, none)).any(it => it is :landed(_))
  expect forecast(Motion.released(ladder, room)) == :buckles and least_floor(ladder, room) is none
}

// Only a ladder on the very edge of standing can start too slowly to notice, so this seeks the
// edge.
test "the forecast agrees with the film on the smoothest floor that's said to hold each lean" (
  given: Ladder,
  walls: Room,
) {
  set_time_limit(120s)
  for lean in 0..=scene.upright {
    ladder = Ladder { ..given, lean }
    floor = least_floor(ladder, walls) else continue
    expect events(Film(ladder, Room { ..walls, floor }, none)) == [:stood]
  }
}

// Holds each leaving to what's seen of the top before and after it.
fn expect_true_leavings(film: Film) {
  is_near = film.frames.map(it => it.pose.top.x <= 0.001)
  for Beat { frame, event } in beats(film) {
    :left_the_wall(leaving) = event else continue
    shot = film.at(frame)
    expect leaving.frame == frame and leaving.share == leaving.height / film.at(0).pose.top.y

    // It never goes on to stand there for over half a second.
    expect is_near[frame + 1..min(frame + 122, is_near.size)].has(false)

    // It leaves at its wall's last push, or as it ends a longer stay that began with that push.
    push = film.frames[..frame + 1].find_last_where(it => it.push_height is not none)
      else panic("it was pushed")
    if push == frame {
      expect shot.push_height == leaving.height
    } else {
      expect frame - push > 120
        and not is_near[push + 1..frame + 1].has(false)
        and not is_near[frame + 1]
      expect leaving.height == shot.pose.top.y
    }
  }
}

test "a top that's said to leave its wall comes away within half a second" (
  ladder: Ladder,
  room: Room,
  kick: Strength?,
) {
  set_time_limit(120s)
  expect_true_leavings(Film(ladder, room, kick))
}

// Few generated ladders end up with their upper half balanced against the wall.
test "so does that of a steep hinged ladder on a rough floor" {
  set_time_limit(120s)
  ladder = Ladder {
    is_hinged: true,
    lean: each(650, 800, 900),
    cans: Set.of([each(1, 4)]),
    can_mass: each(20, 40),
  }

  room = Room { left_wall: each(0, 60), floor: each(30, 70) }
  expect_true_leavings(Film(ladder, room, each(none, some(100))))
}

test "a top that stays in its corner until it's lying on the floor has no height to leave from" {
  lying = Film(Ladder { length: 414, lean: 96 }, Room { left_wall: 72, floor: 45 }, none)
    .kicked_at(210, 90)
  expect lying.at(210).pose.top.length() < 0.001 and lying.at(9999).pose.top.x > 0.01
  expect not beats(lying).any(it => it.event is :left_the_wall(_))
}
