test "a bare ladder is an even rod" {
  body = Body(Ladder {})
  expect body.mass.is_near(12.0, 1e-9)

  // A rod's inertia is its mass times its length squared, over 12.
  expect body.acceleration(Coordinates {}, Coordinates { lower: 16.0 }).upper.is_near(1.0, 1e-9)
}

test "a can draws the center of mass toward its rung" {
  ladder = Ladder { lean: 900, cans: Set.of([9]), can_mass: 4 }
  expect Body(ladder).held_place(ladder).y.is_near((12.0 * 2.0 + 4.0 * 3.6) / 16.0, 1e-9)
}

test "a body starts where the hand held its ladder" (ladder: Ladder) {
  body = Body(ladder)
  (free, held) = (body.pose(body.held_place(ladder)), ideal.pose_at(ladder, ladder.lean))
  for rung in 0..=top_rung { expect (free.at(rung) - held.at(rung)).length() < 1e-9 }
}

test "a hinged ladder that tumbles through the air keeps its energy" {
  ladder = Ladder { is_hinged: true, bend: 70, cans: Set.of([2, 9]) }
  body = Body(ladder)
  var place = body.held_place(ladder), velocity = Coordinates { lower: 3.0, upper: -5.0 }
  energy = body.energy(place, velocity)
  for _ in 0..10_000 {
    velocity += body.acceleration(place, body.own_load(place, velocity)) * 5e-5
    place += velocity * 5e-5
  }

  expect body.energy(place, velocity).is_near(energy, energy / 1000.0)
}
