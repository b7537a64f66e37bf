// What a pointer on the board is pointing at.
import ./pose { Point, Pose, distance_to_segment }
import ./scene { Rung, Side, Surface, room_width, top_rung }
import ./sketch

// How far a surface's face reaches into the room, in meters.
const face_width = 0.28

pub type Target = rung(index: Size, rung: Rung) | surface(Surface)

// `ladders` has the side and the pose of each. A rung counts if it's within `reach` of the spot,
// and the preferred ladder wins where two lie together.
pub fn target_at(spot: Point, ladders: [(Side, Pose)], preferred: Size, reach: F64) -> Target? {
  var best = surface_at(spot), least = reach
  for index, (side, pose) in ladders {
    for rung in 0..=top_rung {
      front = sketch.spot(side, pose.at(rung))
      distance = distance_to_segment(spot, front, sketch.behind(front))
      if distance < least or (distance == least and index == preferred) {
        (best, least) = (:rung(index, rung), distance)
      }
    }
  }

  best
}

fn surface_at(spot: Point) -> Target? {
  point = sketch.measure(:left, spot)
  if not (-0.6 < point.x < room_width + 0.6 and point.y > -0.6) { return none }
  if point.y < face_width { return :surface(:floor) }
  if point.x < face_width { return :surface(:left_wall) }
  if point.x > room_width - face_width { return :surface(:right_wall) }
  none
}
