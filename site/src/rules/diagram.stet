// The forces that the page shows on a ladder, in the foot's card and as arrows.
//
// Statics lets the two ends of something that lies flat strain against each other by any amount,
// and the solver keeps whatever strain it had when the ladder stopped. That moves nothing, but it
// would mislead, so the forces on whatever lies flat and still are worked out afresh here.
import ./contact { Force, Reaction }
import ./motion { Face, Motion, Touch, is_lawful }
import ./pose { Joint, Point, Pose }
import ./rest { resting_touches }
import ./solver { has_stopped, is_under_way }

// A joint that's lower than this many meters is drawn on the floor.
const floor_level = 0.0005

// A ladder that's held counts as moving, unless it would stay put. A flat one is at rest too.
pub type Posture = moving | jolted | resting | flat

pub type Diagram {
  pub readonly posture: Posture,
  pub readonly center: Point,
  pub readonly weight: F64,
  pub readonly touches: List<Touch>,
}

// Within half a millimeter of the floor. It's written apart from `is_flat`, so that one slip can't
// change both the code and its claims.
spec fn lies_flat(pose: Pose) -> Bool {
  every point in [pose.foot, pose.knee, pose.top] { point.y < 0.0005 }
}

pub fn Diagram.new(motion: Motion) -> Diagram {
  // A ladder that lies flat and still gets no friction, and nothing from a wall.
  claim if has_stopped(motion.velocity) and lies_flat(motion.pose()) { result.posture == :flat }
  claim if result.posture == :flat {
    every touch in result.touches { touch.face == :floor and touch.reaction.sideways == 0.0 }
  }

  // The floor still bears it, once at each end and at any hinge.
  claim if result.posture == :flat {
    every touch in result.touches { touch.reaction.push == motion.body.weight_at(touch.joint) }
  }

  claim if result.posture == :flat {
    every joint: Joint {
      result.touches.count(it => it.joint == joint)
        == if joint != :knee or motion.body.is_hinged { 1 } else { 0 }
    }
  }

  // No other ladder loses its friction that way. One that's moving keeps the forces that move it.
  claim if result.posture == :flat { lies_flat(motion.pose()) }
  claim if is_under_way(motion.velocity) {
    result.posture == :moving and identical(result.touches, motion.touches)
  }

  // Every force that's shown obeys its own surface's friction, and nothing at rest is said to slip.
  claim every touch in result.touches { is_lawful(touch, motion.room, motion.side) }
  claim result.posture == :moving or every touch in result.touches { not touch.is_sliding() }

  (posture, touches) = shown(motion)
  Diagram { posture, center: motion.center(), weight: motion.body.weight(), touches }
}

// Rigid ladders can't tell the force of a blow, so this has only the weight.
pub fn Diagram.jolted(motion: Motion) -> Diagram {
  Diagram { posture: :jolted, center: motion.center(), weight: motion.body.weight(), touches: [] }
}

pub fn Diagram.touch(self, joint: Joint, face: Face) -> Touch? {
  try @touches.first_where(touch => touch.joint == joint and touch.face == face)
}

fn is_down(point: Point) -> Bool { point.y < floor_level }

fn is_flat(pose: Pose) -> Bool {
  is_down(pose.foot) and is_down(pose.knee) and is_down(pose.top)
}

fn shown(motion: Motion) -> (Posture, List<Touch>) {
  pose = motion.pose()
  if motion.is_still() and is_flat(pose) { return (:flat, flat_touches(motion)) }
  touches = resting_touches(motion) else return (:moving, motion.touches)
  if motion.body.is_hinged and is_down(pose.knee) and (is_down(pose.foot) or is_down(pose.top)) {
    end = if is_down(pose.foot) { Joint.foot } else { :top }
    if half_flat_touches(motion, touches, end) is some(shared) { return (:resting, shared) }
  }

  (:resting, touches)
}

fn on_floor(motion: Motion, joint: Joint, reaction: Reaction) -> Touch {
  Touch { joint, face: :floor, point: motion.pose().at(joint.rung), reaction }
}

fn flat_touches(motion: Motion) -> List<Touch> {
  (body, floor) = (motion.body, motion.roughness(:floor))
  body.joints()
    .map(joint => on_floor(motion, joint, Reaction.bearing(body.weight_at(joint), floor)))
}

// The half from the knee to `end` lies flat, and the other half keeps what its wall gives it. The
// floor bears the rest, and shares out the sideways force in proportion to its two pushes. If it
// can't give those shares there's no answer, since anything less would leave the ladder unbalanced.
fn half_flat_touches(motion: Motion, touches: [Touch], end: Joint) -> List<Touch>? {
  on_wall = touches.filter(touch => touch.joint != end and touch.joint != :knee)
  rest = Force {
    push: motion.body.weight() - on_wall.sum(touch => touch.force().y),
    sideways: -on_wall.sum(touch => touch.force().x),
  }

  at_end = rest * (motion.body.weight_at(end) / rest.push)
  floor = motion.roughness(:floor)
  shares: List<Touch> = [
    on_floor(motion, end, try Reaction.holding(at_end, floor)),
    on_floor(motion, :knee, try Reaction.holding(rest - at_end, floor)),
  ]
  shares + on_wall
}
