// Finds the forces at all of a ladder's contacts together. It asks each contact in turn what it
// would take to hold, given the others, until the answers stop changing.
import ./body { Coordinates }
import ./contact { Demand, Force, Reaction, respond }
import ./modes

// A round that changes less than this is the last. Forces get more room than speeds do, because two
// contacts that are nearly in line can go on trading force for ever without moving anything.
const force_tolerance = 0.01
const speed_tolerance = 1e-11

// Most steps settle in a few rounds, and one that hasn't by this many is solved by search.
const max_rounds = 300

// The search's answer may be off by this many meters a second.
const slack = 1e-9

// One of a contact's two directions.
pub data Axis {
  // Its dot product with the body's velocity is the joint's speed this way.
  gauge: Coordinates,
  // What one newton this way does to the body's velocity in one step.
  effect: Coordinates,
  // The speed at which the joint ends the step just touching, or just where it was.
  target: F64,
}

pub fn Axis.excess(self, velocity: Coordinates) -> F64 { @gauge.dot(velocity) - @target }

pub data Constraint { outward: Axis, along: Axis, reaction: Reaction }

fn Constraint.effect(self, force: Force) -> Coordinates {
  @outward.effect * force.push + @along.effect * force.sideways
}

// `velocity` is what the body would have without this contact.
fn Constraint.demand(self, velocity: Coordinates) -> Demand {
  outward = @outward.gauge.dot(@outward.effect)
  shared = @outward.gauge.dot(@along.effect)
  relief = shared / outward
  contact = -@outward.excess(velocity) / outward
  along = @along.gauge.dot(@along.effect) - relief * shared
  sideways = -(shared * contact + @along.excess(velocity)) / along

  // The push comes from the other two, so that rounding can't make them disagree at a bare touch.
  Demand { contact, hold: Force { push: contact - relief * sideways, sideways }, relief }
}

// Whether the joint moves as its reaction says that it does.
fn Constraint.agrees_with(self, velocity: Coordinates) -> Bool {
  (rising, sliding) = (@outward.excess(velocity), @along.excess(velocity))
  match @reaction.grip {
    :apart => rising > -slack
    :holding => rising.abs() < slack and sliding.abs() < slack
    :slipping => rising.abs() < slack and sliding * @reaction.sideways.sign() < slack
  }
}

// Takes the velocity that the body would have if it touched nothing, and returns the one that it
// really gets. The constraints' reactions are the first guess, and are left as the answer.
pub fn solve(edit constraints: List<Constraint>, free: Coordinates) -> Coordinates {
  if not relax(edit constraints, free) and search(constraints, free) is some(exact) {
    constraints = exact
  }

  velocity_under(constraints, free)
}

fn velocity_under(constraints: [Constraint], free: Coordinates) -> Coordinates {
  var velocity = free
  for constraint in constraints { velocity += constraint.effect(constraint.reaction.force()) }
  velocity
}

// Asks each contact in turn, round after round. Returns whether the answers settled.
fn relax(edit constraints: List<Constraint>, free: Coordinates) -> Bool {
  var velocity = velocity_under(constraints, free)
  for _ in 0..max_rounds {
    start = velocity
    var change = 0.0
    for edit constraint in constraints {
      before = constraint.reaction.force()
      velocity -= constraint.effect(before)
      constraint.reaction = respond(constraint.demand(velocity), constraint.reaction.roughness)
      velocity += constraint.effect(constraint.reaction.force())
      change += (constraint.reaction.force() - before).size()
    }

    moved = velocity - start
    if change < force_tolerance and moved.dot(moved).sqrt() < speed_tolerance { return true }
  }

  false
}

// Rough contacts can overcorrect each other for ever, or creep when a ladder is nearly wedged. This
// tries each guess at what they're doing, until the motion that follows agrees with it.
fn search(constraints: [Constraint], free: Coordinates) -> List<Constraint>? {
  for guess in 0..modes.guess_count(constraints) {
    forces = modes.forces_for(guess, constraints, free) else continue
    if not forces.all(it => it.push >= 0.0 and it.size() < 1e9) { continue }
    trial = with_forces(constraints, forces, free)
    velocity = velocity_under(trial, free)
    if trial.all(it => it.agrees_with(velocity)) { return trial }
  }

  none
}

// Each surface is asked for its proposed force, and for whatever more would stop its joint sliding.
fn with_forces(
  take constraints: List<Constraint>,
  forces: [Force],
  free: Coordinates,
) -> List<Constraint> {
  var velocity = free
  for i, force in forces { velocity += constraints[i].effect(force) }
  for i, force in forces {
    along = constraints[i].along
    more = Force { sideways: -along.excess(velocity) / along.gauge.dot(along.effect) }
    demand = Demand { contact: force.push, hold: force + more, relief: 0.0 }
    constraints[i].reaction = respond(demand, constraints[i].reaction.roughness)
  }

  constraints
}
