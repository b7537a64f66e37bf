fn demand(push: F64, sideways: F64, relief: F64 = 0.0) -> Demand {
  Demand { contact: push + relief * sideways, hold: Force { push, sideways }, relief }
}

test "a foot holds right up to its friction, and slips just past it" {
  way = each(-1.0, 1.0)
  held = respond(demand(200.0, way * 50.0), 25)
  expect held.grip == :holding and held.force() == Force { push: 200.0, sideways: way * 50.0 }
  slipped = respond(demand(200.0, way * 50.001), 25)
  expect slipped.grip == :slipping and slipped.force() == held.force()
}

test "a wall that would have to pull does nothing" {
  expect respond(demand(-0.001, 0.0), 90) == Reaction.apart(90)
}

test "a slipping point is still pushed just enough to keep its contact" {
  asked = demand(100.0, each(-90.0, 90.0), relief: each(-0.5, 0.5))
  reaction = respond(asked, 50)
  expect reaction.grip == :slipping
  expect (reaction.push + asked.relief * reaction.sideways).is_near(asked.contact, 1e-9)
}
