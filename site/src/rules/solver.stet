// Finds the forces at all of a ladder's contacts together. It asks each contact in turn what it
// would take to hold, given the others, until the answers stop changing.
import ./body { Coordinates }
import ./contact { Demand, Force, Reaction, respond }

// A round that changes less than this is the last. Forces get more room than speeds do, because two
// contacts that are nearly in line can go on trading force for ever without moving anything.
const force_tolerance = 0.01
const speed_tolerance = 1e-11

// Most steps take a few rounds, but a hard knock on a wedged ladder can take thousands.
const max_rounds = 20_000

// Rough contacts can overcorrect each other in a circle, so later rounds go only part of the way.
const bold_rounds = 200

// One of a contact's two directions.
pub data Axis {
  // Its dot product with the body's velocity is the joint's speed this way.
  gauge: Coordinates,
  // What one newton this way does to the body's velocity in one step.
  effect: Coordinates,
  // The speed at which the joint ends the step just touching, or just where it was.
  target: F64,
}

pub fn Axis.excess(self, velocity: Coordinates) -> F64 { @gauge.dot(velocity) - @target }

pub data Constraint { outward: Axis, along: Axis, reaction: Reaction }

fn Constraint.effect(self) -> Coordinates {
  @outward.effect * @reaction.push + @along.effect * @reaction.sideways
}

// The force that would take away this share of the joint's excess speed.
fn Constraint.demand(self, velocity: Coordinates, share: F64) -> Demand {
  (sinking, sliding) = (-@outward.excess(velocity) * share, @along.excess(velocity) * share)
  outward = @outward.gauge.dot(@outward.effect)
  along = @along.gauge.dot(@along.effect)
  shared = @outward.gauge.dot(@along.effect)
  relief = shared / outward
  contact = @reaction.push + relief * @reaction.sideways + sinking / outward
  sideways = @reaction.sideways - (relief * sinking + sliding) / (along - relief * shared)

  // The push comes from the other two, so that rounding can't make them disagree at a bare touch.
  Demand { contact, hold: Force { push: contact - relief * sideways, sideways }, relief }
}

// Takes the velocity that the body would have if it touched nothing, and returns the one that it
// really gets. The constraints' reactions are the first guess, and are left as the answer.
pub fn solve(edit constraints: List<Constraint>, free: Coordinates) -> Coordinates {
  var velocity = free
  for constraint in constraints { velocity += constraint.effect() }
  for round in 0..max_rounds {
    share = if round < bold_rounds { 1.0 } else { 0.3 }
    start = velocity
    var change = 0.0
    for edit constraint in constraints {
      before = constraint.reaction.force()
      demand = constraint.demand(velocity, share)
      velocity -= constraint.effect()
      constraint.reaction = respond(demand, constraint.reaction.roughness)
      velocity += constraint.effect()
      change += (constraint.reaction.push - before.push).abs()
        + (constraint.reaction.sideways - before.sideways).abs()
    }

    moved = velocity - start
    if change < force_tolerance and moved.dot(moved).sqrt() < speed_tolerance { break }
  }

  velocity
}
