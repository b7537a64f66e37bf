// The forces that the page shows on a ladder, in the foot's card and as arrows.
import ./motion { Face, Motion, Touch }
import ./pose { Joint, Point, Pose }

// A joint that's lower than this many meters is drawn on the floor.
const floor_level = 0.0005

pub type Diagram {
  pub readonly center: Point,
  pub readonly weight: F64,
  pub readonly touches: List<Touch>,
}

pub fn Diagram.new(motion: Motion) -> Diagram {
  // A ladder that lies flat and still gets no friction, and nothing from a wall.
  claim if motion.is_still() and is_flat(motion.pose()) {
    every touch in result.touches { touch.face == :floor and touch.reaction.sideways == 0.0 }
  }

  // One that's moving is shown with the forces that move it.
  claim if not motion.is_still() { identical(result.touches, motion.touches) }

  Diagram { center: motion.center(), weight: motion.body.weight(), touches: motion.touches }
}

pub fn Diagram.touch(self, joint: Joint, face: Face) -> Touch? {
  try @touches.first_where(touch => touch.joint == joint and touch.face == face)
}

fn is_down(point: Point) -> Bool { point.y < floor_level }

fn is_flat(pose: Pose) -> Bool {
  is_down(pose.foot) and is_down(pose.knee) and is_down(pose.top)
}
