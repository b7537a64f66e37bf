// Finds the forces at all of a ladder's contacts together, in three stages.
//
// First it looks for any lawful answer. Usually it relaxes, which is to ask each contact in turn
// what it would take to hold, given the others, until the answers stop changing. If they don't, it
// searches the guesses in modes.stet, and a fall that keeps needing that recalls its latest first.
//
// With friction, both falling and standing can be lawful. So if that answer would move a ladder
// that's at rest, it then looks for one that keeps it still.
//
// Those two stages only propose. Last, it checks the answer against the laws of touching.
import ./body { Coordinates }
import ./contact { Demand, Force, Reaction, is_full_friction, respond }
import ./modes
import ./props

// A round that changes less than this is the last. Forces get more room than speeds do, because two
// contacts that are nearly in line can go on trading force for ever without moving anything.
const force_tolerance = 0.01
const speed_tolerance = 1e-11

// Most steps settle in a few rounds, and one that hasn't by this many is solved by search.
const max_rounds = 300

// The search's answer may be off by this many meters a second.
const slack = 1e-9

// No answer may be off by this many, which is a tenth of a millimeter in ten seconds.
const creep = 1e-5

// Equations that very nearly have no single answer give huge forces, which are only rounding. A
// proposal of this many newtons is taken for one of those, and dropped before it reaches a surface.
pub const absurd_force = 1e9

// A speed below this is only the solver's rounding.
pub const slowest_slide = 1e-7

pub fn is_still(velocity: Coordinates) -> Bool {
  claim if has_stopped(velocity) { result }
  claim if is_under_way(velocity) { not result }

  velocity.dot(velocity).sqrt() < slowest_slide
}

// The claims' own words for still and moving, in meters or radians a second. Between the two,
// either answer will do.
pub spec fn has_stopped(velocity: Coordinates) -> Bool {
  every speed in [velocity.x, velocity.y, velocity.lower, velocity.upper] { speed.abs() <= 4e-8 }
}

pub spec fn is_under_way(velocity: Coordinates) -> Bool {
  any speed in [velocity.x, velocity.y, velocity.lower, velocity.upper] { speed.abs() >= 2e-7 }
}

// One of a contact's two directions.
pub data Axis {
  // Its dot product with the body's velocity is the joint's speed this way.
  gauge: Coordinates,
  // What one newton this way does to the body's velocity in one step.
  effect: Coordinates,
  // The speed at which the joint ends the step just touching, or just where it was.
  target: F64,
}

pub fn Axis.excess(self, velocity: Coordinates) -> F64 { @gauge.dot(velocity) - @target }

pub data Constraint { outward: Axis, along: Axis, reaction: Reaction }

pub fn Constraint.is_touching(self) -> Bool { @outward.target > -creep }

pub fn Constraint.effect(self, force: Force) -> Coordinates {
  @outward.effect * force.push + @along.effect * force.sideways
}

// `velocity` is what the body would have without this contact.
fn Constraint.demand(self, velocity: Coordinates) -> Demand {
  outward = @outward.gauge.dot(@outward.effect)
  shared = @outward.gauge.dot(@along.effect)
  relief = shared / outward
  contact = -@outward.excess(velocity) / outward
  along = @along.gauge.dot(@along.effect) - relief * shared
  sideways = -(shared * contact + @along.excess(velocity)) / along

  // The push comes from the other two, so that rounding can't make them disagree at a bare touch.
  Demand { contact, hold: Force { push: contact - relief * sideways, sideways }, relief }
}

// Whether the joint moves as its reaction says that it does, to within this many meters a second.
fn Constraint.agrees_with(self, velocity: Coordinates, margin: F64) -> Bool {
  (rising, sliding) = (@outward.excess(velocity), @along.excess(velocity))
  match @reaction.grip {
    :apart => rising > -margin
    :holding => rising.abs() < margin and sliding.abs() < margin
    :slipping => rising.abs() < margin
      and (@reaction.sideways <= 0.0 or sliding < margin)
      and (@reaction.sideways >= 0.0 or sliding > -margin)
  }
}

// The law of friction, for a joint that moves along its surface at this speed. One that's held
// doesn't slide. One that slides does so against all the friction that there is.
pub spec fn obeys_friction(reaction: Reaction, slide: F64) -> Bool {
  if reaction.grip == :apart or slide.abs() < 0.00001 { return true }
  reaction.grip == :slipping
    and is_full_friction(reaction.sideways.abs(), reaction.roughness, reaction.push)
    and not (slide > 0.0 and reaction.sideways > 0.0)
    and not (slide < 0.0 and reaction.sideways < 0.0)
}

// The law of pushing, for a joint that rises this much faster than it has to. It doesn't sink in,
// and it gets no force as it leaves.
pub spec fn obeys_pushing(reaction: Reaction, rise: F64) -> Bool {
  rise > -0.00001 and (rise < 0.00001 or reaction.grip == :apart)
}

// Whether two lists differ only in their answers.
pub spec fn are_same_contacts(a: [Constraint], b: [Constraint]) -> Bool {
  a.size == b.size and every i in 0..a.size {
    identical(a[i].outward, b[i].outward)
      and identical(a[i].along, b[i].along)
      and a[i].reaction.roughness == b[i].reaction.roughness
  }
}

// The searches that a fall has needed so far. Each costs as much as hundreds of ordinary steps.
// A folded ladder in a corner can need one at every step, but they keep finding the same few
// guesses, so the latest of those are kept to try first.
pub type Searches { pub readonly count: Int = 0, found: List<Int> = [] }

const guesses_kept = 4

// Where two motions are lawful, an old guess may give the one that relaxing would leave. So none is
// tried until there have been this many searches, which few falls reach.
const patience = 100

pub fn Searches.new() -> Searches { Searches {} }

fn Searches.remember(edit self, guess: Int) {
  @found.retain(it => it != guess)
  @found.insert(0, guess)
  @found.truncate(guesses_kept)
}

fn Searches.recall(self, constraints: [Constraint], free: Coordinates) -> List<Constraint>? {
  claim if result is some(exact) { are_same_contacts(exact, constraints) }

  if @count < patience { return none }
  for guess in @found {
    if try_guess(guess, constraints, free) is some(trial) { return trial }
  }

  none
}

// How the body comes to a step. One that's at rest is `strained` for as long as a kick is felt.
pub type Start = moving | resting | strained

// Takes the velocity that the body would have if it touched nothing, and returns the one that it
// really gets. The constraints' reactions are the first guess, and are left as the answer.
// If no lawful answer is found, there's none.
pub fn solve(
  edit constraints: List<Constraint>,
  free: Coordinates,
  edit searches: Searches,
  start: Start = :moving,
) -> Coordinates? {
  claim are_same_contacts(constraints, old constraints)
  claim if result is some(velocity) { identical(velocity, velocity_under(constraints, free)) }
  claim if result is some(velocity) {
    every it in constraints {
      obeys_friction(it.reaction, it.along.excess(velocity))
        and obeys_pushing(it.reaction, it.outward.excess(velocity))
    }
  }

  if searches.recall(constraints, free) is some(exact) {
    constraints = exact
  } else if not relax(edit constraints, free) {
    if search(constraints, free, edit searches) is some(exact) { constraints = exact }
  }

  if kept_still(constraints, free, start) is some(held) { constraints = held }

  velocity = velocity_under(constraints, free)
  if constraints.all(it => it.agrees_with(velocity, creep)) { velocity } else { none }
}

fn velocity_under(constraints: [Constraint], free: Coordinates) -> Coordinates {
  var velocity = free
  for constraint in constraints { velocity += constraint.effect(constraint.reaction.force()) }
  velocity
}

// Asks each contact in turn, round after round. Returns whether the answers settled.
fn relax(edit constraints: List<Constraint>, free: Coordinates) -> Bool {
  claim are_same_contacts(constraints, old constraints)

  var velocity = velocity_under(constraints, free)
  for _ in 0..max_rounds {
    start = velocity
    var change = 0.0
    for edit constraint in constraints {
      before = constraint.reaction.force()
      velocity -= constraint.effect(before)
      constraint.reaction = respond(constraint.demand(velocity), constraint.reaction.roughness)
      velocity += constraint.effect(constraint.reaction.force())
      change += (constraint.reaction.force() - before).size()
    }

    moved = velocity - start
    is_settled = change < force_tolerance and moved.dot(moved).sqrt() < speed_tolerance
    if is_settled and constraints.all(it => it.agrees_with(velocity, creep)) { return true }
  }

  false
}

// Rough contacts can overcorrect each other for ever, or creep when a ladder is nearly wedged. This
// tries each guess at what they're doing, until the motion that follows agrees with it.
fn search(
  constraints: [Constraint],
  free: Coordinates,
  edit searches: Searches,
) -> List<Constraint>? {
  claim if result is some(found) { are_same_contacts(found, constraints) }

  searches.count += 1
  for guess in 0..modes.guess_count(constraints) {
    trial = try_guess(guess, constraints, free) else continue
    searches.remember(guess)
    return trial
  }

  none
}

// An answer that keeps a resting body still, if the constraints' own would move it.
//
// `standing` is a single guess, which works where statics allows just one set of forces, as for an
// arch. That's enough for a ladder that's left alone, since any other that gets this far is
// falling, or has nanometers left to settle. But a kick can tip any ladder toward sliding, even a
// plain one, for which statics allows many sets. Only `propped` finds one of those, by trying
// every choice of props. The two round differently, so using `propped` alone would change falls.
fn kept_still(constraints: [Constraint], free: Coordinates, start: Start) -> List<Constraint>? {
  claim if result is some(found) { are_same_contacts(found, constraints) }

  if start == :moving or is_still(velocity_under(constraints, free)) { return none }
  if standing(constraints, free) is some(held) { return held }
  if start == :strained { propped(constraints, free) } else { none }
}

// The answer in which every joint that's touching holds, if that's lawful and keeps the body still.
fn standing(constraints: [Constraint], free: Coordinates) -> List<Constraint>? {
  claim if result is some(found) { are_same_contacts(found, constraints) }

  guess = modes.guess_holding(constraints.map(it => it.is_touching()))
  held = try try_guess(guess, constraints, free)
  if is_still(velocity_under(held, free)) { held } else { none }
}

// Any lawful answer that keeps the body still, even where statics allows many.
fn propped(constraints: [Constraint], free: Coordinates) -> List<Constraint>? {
  claim if result is some(found) { are_same_contacts(found, constraints) }

  for choice in props.choices(constraints) {
    forces = props.forces_for(choice, constraints, free) else continue
    held = with_forces(constraints, forces, free)
    velocity = velocity_under(held, free)
    if is_still(velocity) and held.all(it => it.agrees_with(velocity, creep)) { return held }
  }

  none
}

fn try_guess(guess: Int, constraints: [Constraint], free: Coordinates) -> List<Constraint>? {
  claim if result is some(found) { are_same_contacts(found, constraints) }

  forces = try modes.forces_for(guess, constraints, free)
  if not forces.all(it => it.push >= 0.0 and it.size() < absurd_force) { return none }
  trial = with_forces(constraints, forces, free)
  velocity = velocity_under(trial, free)
  if trial.all(it => it.agrees_with(velocity, slack)) { trial } else { none }
}

// Each surface is asked for its proposed force, and for whatever more would stop its joint sliding.
fn with_forces(
  take constraints: List<Constraint>,
  forces: [Force],
  free: Coordinates,
) -> List<Constraint> {
  var velocity = free
  for i, force in forces { velocity += constraints[i].effect(force) }
  for i, force in forces {
    along = constraints[i].along
    more = Force { sideways: -along.excess(velocity) / along.gauge.dot(along.effect) }
    demand = Demand { contact: force.push, hold: force + more, relief: 0.0 }
    constraints[i].reaction = respond(demand, constraints[i].reaction.roughness)
  }

  constraints
}
