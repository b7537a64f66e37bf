// Finds the steps that have a jolt in them. A jolt is a blow that's over within a step or two, so
// its force measures only the length of a step. It's either a joint that arrives at a surface, or
// one that jams as it slides along it. This only watches a motion, and never changes one.
import ./motion { Motion, Touch, step_seconds }

// A joint that arrives faster than this many meters a second gives the ladder a jolt.
const softest_arrival = 0.01

// A sliding joint jams if its surface's push more than doubles in one step, to over this many times
// the ladder's weight, and is under half of that again within `jam_steps` more.
const softest_jam = 5.0
const jam_steps = 2

// `after` is one step on from `before`.
pub fn is_jolt(before: Motion, after: Motion) -> Bool {
  // Every knock is a jolt.
  claim result or every touch in after.touches { not (touch.knock > 0.0) }

  after.touches.any(it => arrives(it, before) or (leaps(it, before) and falls_back(it, after)))
}

// A joint that's too slow to knock closes its gap in one step and stops in the next, and both
// count. This goes by how far the joint travels, since one that rests on a surface has some speed
// just from the ladder's swing.
fn arrives(touch: Touch, before: Motion) -> Bool {
  gap = touch.face.gap(touch.point)
  travel = if before.touch(touch.joint, touch.face) is some(last) {
    touch.face.gap(last.point) - gap
  } else {
    max(touch.face.gap(before.last_point(touch.joint)) - gap, gap)
  }

  touch.knock > 0.0 or travel > softest_arrival * step_seconds
}

// Whether a push is such as a jam begins with. A joint that skims its surface is sliding too,
// though it had no push in the last step.
fn leaps(touch: Touch, before: Motion) -> Bool {
  touch.reaction.push > softest_jam * before.body.weight()
    and touch.reaction.push > 2.0 * before.push(touch.joint, touch.face)
    and (before.touch(touch.joint, touch.face)?.is_sliding() else (not before.is_still()))
}

// Only the next steps can tell a jam from the start of a large force that lasts.
fn falls_back(touch: Touch, after: Motion) -> Bool {
  var trial = copy after
  for _ in 0..jam_steps {
    trial.step()
    if trial.push(touch.joint, touch.face) < touch.reaction.push / 2.0 { return true }
  }

  false
}
