// These hold a hinged ladder to the statics of a three-hinged arch, which has just one answer.
import ./film { Film }
import ./helpers { events }
import ./motion { Motion }
import ./rest { is_steady }
import ./scene { Ladder, Lean, Room, Roughness }
import ./story

// The coefficients of friction that an arch needs at its two ends.
data Needs { floor: F64, wall: F64 }

// Each half hands its load to its ends, and the two halves prop up what the hinge gets.
fn needs(ladder: Ladder) -> Needs {
  (lean, half_bend) = (F64(ladder.lean) / 10.0, F64(ladder.bend) / 2.0)
  (lower, upper) = ((lean + half_bend).to_radians().tan(), (lean - half_bend).to_radians().tan())
  rails = 3.0 * ladder.meters()
  var foot = rails / 4.0, knee = rails / 2.0, top = rails / 4.0
  for rung in ladder.cans {
    (can, from_knee) = (F64(ladder.can_mass), F64((rung - 5).abs()) / 5.0)
    knee += can * (1.0 - from_knee)
    if rung < 5 { foot += can * from_knee } else { top += can * from_knee }
  }

  thrust = knee / (lower - upper)
  Needs { floor: thrust / (foot + thrust * lower), wall: (top - thrust * upper).abs() / thrust }
}

fn stands(ladder: Ladder, wall: Roughness, floor: Roughness) -> Bool {
  is_steady(Motion.released(ladder, Room { left_wall: wall, floor, right_wall: wall }))
}

test "an arch stands on just those surfaces that statics says can hold it" (given: Ladder) {
  // Generated leans favor the extremes, where few arches stand. So each shape is tried at many.
  for lean in 20..900 - 5 * given.bend by 35 {
    ladder = Ladder { ..given, is_hinged: true, lean: Lean(lean) }
    Needs { floor, wall } = needs(ladder)
    if floor > 0.89 or wall > 0.89 {
      if floor > 0.901 or wall > 0.901 { expect not stands(ladder, 90, 90) }
      continue
    }

    (least_wall, least_floor) = (just_over(wall), just_over(floor))
    expect stands(ladder, least_wall, least_floor) and stands(ladder, 90, 90)
    expect stands(ladder, least_wall, 90) and stands(ladder, 90, least_floor)
    if least_wall >= 2 { expect not stands(ladder, least_wall - 2, 90) }
    if least_floor >= 2 { expect not stands(ladder, 90, least_floor - 2) }
  }
}

fn just_over(coefficient: F64) -> Roughness {
  Roughness((coefficient * 100.0 + 0.1).ceil().to_int_clamped())
}

fn arch(length: Int, bend: Int, lean: Int, cans: List<scene.Rung>, can_mass: Int) -> Ladder {
  Ladder { length, is_hinged: true, bend, lean, cans: Set.of(cans), can_mass }
}

fn stays_put(ladder: Ladder, room: Room) -> Bool { events(Film(ladder, room, none)) == [:stood] }

test "an arch that stands on a smooth floor stands on every rougher one" {
  ladder = arch(352, 90, 234, [3], 19)
  expect needs(ladder).floor.is_near(0.232, 0.001)
  expect story.least_floor(ladder, Room { left_wall: 90 }) == 24
  for floor in 0..=90 { expect stands(ladder, 90, floor) == (floor >= 24) }
  expect stays_put(ladder, Room { left_wall: 90, floor: 78 })
}

test "a foot that friction could hold doesn't slip, even if slipping would be lawful too" {
  ladder = arch(296, 13, 407, [3, 9], 40)
  expect needs(ladder).floor.is_near(0.781, 0.001) and needs(ladder).wall.is_near(0.304, 0.001)
  expect stays_put(ladder, Room { left_wall: 80, floor: 81 })
}

test "a ladder that folds almost shut, and ends up on both its ends, comes to rest" {
  film = Film(arch(267, 68, 499, [6, 2], 8), Room { left_wall: 70, floor: 54 }, none)
  end = film.at(film.last_frame()).pose
  expect (end.foot - end.top).length() < 0.01 and end.knee.y > 1.3
  expect story.beats(film).last()?.event == :stopped and film.last_frame() < 1200
}
