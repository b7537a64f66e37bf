// Whether a ladder is at rest, and what it rests on. Both are found by moving a copy of it on.
import ./motion { Motion, Touch, steps_per_second }
import ./solver { slowest_slide }

// The forces on a ladder that has just stopped have settled after this many steps.
const settling_steps = 5

// A ladder that has kept still for this many steps is at rest. One that gains less than
// `mere_rounding` of speed in a step can't get under way in that time.
pub const resting_steps = steps_per_second / 4
const mere_rounding = slowest_slide / F64(3 * resting_steps)

// Whether it stays where it is, if it's at rest now and is left alone.
pub fn is_steady(motion: Motion) -> Bool {
  var trial = copy motion
  for _ in 0..resting_steps {
    trial.step()
    if not trial.is_still() { return false }
    if trial.velocity.dot(trial.velocity).sqrt() < mere_rounding { break }
  }

  true
}

// The touches that keep it still when it's left alone, or none if it's moving or about to. Its own
// may be from the step that stopped it, which don't balance, or may be strained by a kick.
pub fn resting_touches(motion: Motion) -> List<Touch>? {
  if not motion.is_still() { return none }
  if motion.boot.rested_on is some(before) { return before }
  var trial = motion.without_boot()
  for _ in 0..settling_steps { trial.step() }
  if not trial.is_still() { return none }

  // A joint that's far from the center magnifies the rounding, which mustn't pass for a slip.
  trial.touches.map(touch => Touch { ..touch, slide: 0.0 })
}
