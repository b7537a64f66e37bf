// The two laws of touching: a surface can only push, and its friction has a limit. Every force that
// a wall or the floor puts on a ladder is a Reaction, and only this file can make one.
import ./scene { Roughness }

// Far more newtons than any ladder needs. It keeps the claims clear of infinity.
const strongest = 1e12

// A force on a ladder, in newtons. `push` is straight out of the surface, so a pull is negative.
pub data Force { push: F64 = 0.0, sideways: F64 = 0.0 }
pub Force is vector

pub fn Force.size(self) -> F64 { @push.abs() + @sideways.abs() }

pub type Grip = apart | holding | slipping

// The most sideways force that a surface can give while it pushes this hard.
pub fn friction_limit(roughness: Roughness, push: F64) -> F64 {
  claim if 0.0 <= push <= strongest { is_full_friction(result, roughness, push) }

  F64(roughness) / 100.0 * push
}

// Coulomb's law, written apart from the code so that one slip can't change both: full friction is
// to the push as the roughness is to 100. The margin is for rounding.
pub spec fn is_full_friction(newtons: F64, roughness: Roughness, push: F64) -> Bool {
  (newtons * 100.0 - push * F64(roughness)).abs() <= push * 1e-12 + 1e-12
}

pub type Reaction {
  pub readonly roughness: Roughness,
  pub readonly grip: Grip,
  pub readonly push: F64,
  pub readonly sideways: F64,
}
  // A surface never pulls.
  claim 0.0 <= @push <= strongest
  // Friction never goes past its limit, and nothing slips until it has reached that limit.
  claim @sideways.abs() <= friction_limit(@roughness, @push)
  claim if @grip == :slipping { @sideways.abs() == friction_limit(@roughness, @push) }
  // A surface that isn't touched does nothing.
  claim if @grip == :apart { @push == 0.0 and @sideways == 0.0 }

pub fn Reaction.apart(roughness: Roughness) -> Reaction {
  Reaction { roughness, grip: :apart, push: 0.0, sideways: 0.0 }
}

// A surface that bears a weight, and is asked for nothing sideways.
pub fn Reaction.bearing(weight: F64, roughness: Roughness) -> Reaction {
  claim result.push == weight and result.sideways == 0.0

  if not (0.0 <= weight <= strongest) { panic("no surface can bear this weight") }
  Reaction { roughness, grip: :holding, push: weight, sideways: 0.0 }
}

// A surface that gives just this force, or none if that would take a pull or too much friction.
pub fn Reaction.holding(force: Force, roughness: Roughness) -> Reaction? {
  claim (result is not none) == can_give(force, roughness)
  claim if result is some(it) { it.grip == :holding and it.roughness == roughness }
  claim if result is some(it) { it.push == force.push and it.sideways == force.sideways }

  if not (0.0 <= force.push <= strongest) { return none }
  if not (force.sideways.abs() <= friction_limit(roughness, force.push)) { return none }
  Reaction { roughness, grip: :holding, push: force.push, sideways: force.sideways }
}

spec fn can_give(force: Force, roughness: Roughness) -> Bool {
  0.0 <= force.push <= strongest and force.sideways.abs() <= friction_limit(roughness, force.push)
}

pub fn Reaction.force(self) -> Force { Force { push: @push, sideways: @sideways } }

// What it would take to keep one point of a ladder against a surface.
pub data Demand {
  // The push that keeps it in contact, if there's no friction.
  contact: F64,
  // The force that keeps it in contact and still.
  hold: Force,
  // How much less push it needs for each newton of sideways force, since that turns the ladder.
  relief: F64,
}

pub fn respond(demand: Demand, roughness: Roughness) -> Reaction {
  spec can_hold = can_give(demand.hold, roughness)
  claim result.roughness == roughness

  // It lets go just when staying in contact would take no push, or a pull.
  claim (result.grip == :apart) == not (demand.contact > 0.0)

  // It slips just when holding it would take more friction than there is.
  claim (result.grip == :slipping) == (demand.contact > 0.0 and not can_hold)
  claim if result.grip == :holding { result.force() == demand.hold }

  // Friction acts the way that would have held it, and so never drives a slip.
  claim if result.grip == :slipping and demand.hold.sideways > 0.0 { result.sideways >= 0.0 }
  claim if result.grip == :slipping and demand.hold.sideways < 0.0 { result.sideways <= 0.0 }

  if not (demand.contact > 0.0) { return Reaction.apart(roughness) }
  hold = demand.hold
  if Reaction.holding(hold, roughness) is some(held) { return held }

  is_forward = hold.sideways > 0.0
  relief = friction_limit(roughness, if is_forward { demand.relief } else { -demand.relief })
  push = demand.contact / (1.0 + relief)
  if not (0.0 <= push <= strongest) { panic("no push can keep this contact") }
  limit = friction_limit(roughness, push)
  Reaction { roughness, grip: :slipping, push, sideways: if is_forward { limit } else { -limit } }
}

// What a Reaction claims of its friction, without relying on `friction_limit`.
pub proof fn friction_obeys_coulomb(reaction: Reaction) {
  spec friction = reaction.sideways.abs()
  spec push = reaction.push
  claim friction * 100.0 - push * F64(reaction.roughness) <= push * 1e-12 + 1e-12
  claim if reaction.grip == :slipping { is_full_friction(friction, reaction.roughness, push) }
}

// Ice gives no sideways force at all.
pub proof fn ice_has_no_grip(reaction: Reaction) {
  claim if reaction.roughness == 0 { reaction.sideways == 0.0 }
}
