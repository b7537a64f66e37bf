// The boot that gives a ladder its kicks.
import ./body { Body, Coordinates }
import ./motion { Face, Touch, step_seconds, steps_per_second }
import ./scene { Strength, full_strength }
import ./solver

// It shoves the foot outward for a quarter of a second, with its kick's share of the ladder's
// weight. It can't hurry a foot that's already going at its own speed, in meters a second.
const shoving_steps = steps_per_second / 4
const top_speed = 3.0

// What's left of the latest kick.
pub type Boot {
  pub readonly strength: Strength = full_strength,
  steps_left: Int = 0,
  // The touches that the ladder rested on when it was kicked, for as long as it hasn't moved.
  pub readonly rested_on: List<Touch>? = none,
}

pub fn Boot.new() -> Boot { Boot {} }

pub fn Boot.kicking(strength: Strength, rested_on: List<Touch>?) -> Boot {
  Boot { strength, steps_left: shoving_steps, rested_on }
}

pub fn Boot.is_shoving(self) -> Bool { @steps_left > 0 }

// A kick that moves nothing can leave the ladder's contacts straining against each other. So it's
// felt while it shoves, and after that until the ladder moves.
pub fn Boot.is_felt(self) -> Bool { @is_shoving() or @rested_on is not none }

// Ends a step that has left the ladder with this velocity.
pub fn Boot.step(edit self, velocity: Coordinates) {
  if @is_shoving() { @steps_left -= 1 }
  if @rested_on is not none and not solver.is_still(velocity) { @rested_on = none }
}

// What it does to the ladder in the coming step.
pub fn Boot.load(self, body: Body, place: Coordinates, velocity: Coordinates) -> Coordinates {
  if not @is_shoving() { return Coordinates {} }
  gauge = body.lever(:foot, place, velocity).along(Face.floor.along)
  speed_per_newton = gauge.dot(body.acceleration(place, gauge)) * step_seconds
  to_keep_up = (top_speed - gauge.dot(velocity)) / speed_per_newton
  gauge * shove(to_keep_up, body.weight(), @strength)
}

// The boot's force, in newtons.
fn shove(to_keep_up: F64, weight: F64, strength: Strength) -> F64 {
  spec is_real = 1.0 <= weight <= 1e4
  spec share = weight * F64(strength) / 100.0

  // It never pulls, and never shoves with more than its share of the weight, to within rounding.
  claim if is_real { not (result < 0.0) and not (result > share + 1e-9) }

  // It only eases off to keep up with the foot.
  claim if is_real and to_keep_up >= weight { result >= share - 1e-9 }
  claim if is_real and 0.0 <= to_keep_up <= share - 1e-9 { result == to_keep_up }

  // At full strength, the limit is exactly the weight.
  claim if is_real and strength == 100 and to_keep_up >= 0.0 { result == min(to_keep_up, weight) }

  to_keep_up.clamp(0.0, weight * (F64(strength) / 100.0))
}
