// Where a ladder is. Each ladder is measured in meters from its own corner, with x running away
// from its wall and y running up, so the rules are the same on both sides of the room.
import vectors { Vec2, vec2 }
import ./scene { Rung, middle_rung }

pub type Point = Vec2<F64>

pub table Joint | rung: Rung {
  foot          | 0
  knee          | 5
  top           | 10
}

// Every ladder is two straight halves. A plain one just never bends at the knee.
pub data Pose { foot: Point, knee: Point, top: Point }

pub fn Pose.at(self, rung: Rung) -> Point {
  // The rungs are evenly spaced along each half.
  claim if is_in_reach(@foot) and is_in_reach(@knee) and is_in_reach(@top) {
    if rung <= 5 {
      is_along(result, @foot, @knee, rung)
    } else {
      is_along(result, @knee, @top, rung - 5)
    }
  }

  halves = F64(rung) / F64(middle_rung)
  if rung <= middle_rung { @foot.mix(@knee, halves) } else { @knee.mix(@top, halves - 1.0) }
}

spec fn is_in_reach(point: Point) -> Bool { point.x.abs() <= 100.0 and point.y.abs() <= 100.0 }

// Whether a point is this many fifths of the way from one end to the other, to within a nanometer.
spec fn is_along(point: Point, from: Point, to: Point, fifths: Rung) -> Bool {
  (near, far) = (F64(5 - fifths) / 5.0, F64(fifths) / 5.0)
  (point.x - from.x * near - to.x * far).abs() < 1e-9
    and (point.y - from.y * near - to.y * far).abs() < 1e-9
}

// How far the joint that differs most is from its place in the other pose.
pub fn Pose.distance_to(self, other: Pose) -> F64 {
  max(
    (@foot - other.foot).length(),
    max((@knee - other.knee).length(), (@top - other.top).length()),
  )
}

// The way up a ladder that rises toward its wall at this many radians.
pub fn up_slope(slope: F64) -> Point { vec2(-slope.cos(), slope.sin()) }

// How the tip of `up_slope` moves as the slope grows.
pub fn across_slope(slope: F64) -> Point { vec2(slope.sin(), slope.cos()) }

pub fn distance_to_segment(point: Point, from: Point, to: Point) -> F64 {
  along = to - from
  if along.length_squared() == 0.0 { return (point - from).length() }
  share = ((point - from).dot(along) / along.length_squared()).clamp(0.0, 1.0)
  (point - from.mix(to, share)).length()
}
