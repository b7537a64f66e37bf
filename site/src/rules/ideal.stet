// The textbook motion, in which a hand keeps the foot on the floor and the top on the wall. It also
// keeps a hinge at its bend.
import vectors { vec2 }
import ./pose { Point, Pose, distance_to_segment, up_slope }
import ./scene { Ladder, Lean, Rung, Sweep, upright }

pub fn degrees(lean: Lean) -> F64 { F64(lean) / 10.0 }
pub fn radians(lean: Lean) -> F64 { degrees(lean).to_radians() }

// How much steeper than the lean the lower half is, and how much flatter the upper half is.
pub fn half_bend(ladder: Ladder) -> F64 {
  if ladder.is_hinged { F64(ladder.bend).to_radians() / 2.0 } else { 0.0 }
}

// The straight distance from foot to top.
fn span(ladder: Ladder) -> F64 { ladder.meters() * half_bend(ladder).cos() }

pub fn pose_at(ladder: Ladder, lean: Lean) -> Pose {
  slope = radians(lean)
  foot = vec2(span(ladder) * slope.cos(), 0.0)
  knee = foot + up_slope(slope + half_bend(ladder)) * (ladder.meters() / 2.0)
  Pose { foot, knee, top: vec2(0.0, span(ladder) * slope.sin()) }
}

// The leans at which to plot a sweep: both of its ends, and each whole degree between them.
pub fn samples(sweep: Sweep) -> List<Lean> {
  claim every lean: Lean {
    result.has(lean)
      == (lean == sweep.low
        or lean == sweep.high
        or (sweep.low < lean < sweep.high and lean % 10 == 0))
  }

  // They only rise, so no part of a curve is drawn twice.
  claim every i in 1..result.size { result[i - 1] < result[i] }

  var leans = List<Lean>()
  for lean in sweep.low..=sweep.high {
    if lean % 10 == 0 or lean == sweep.low or lean == sweep.high { leans.push(lean) }
  }

  leans
}

// The lean that brings a rung closest to where a hand is pulling it.
pub fn nearest_lean(ladder: Ladder, rung: Rung, target: Point) -> Lean {
  var best: Lean = ladder.lean, least = (pose_at(ladder, best).at(rung) - target).length()
  for lean in 0..=upright {
    distance = (pose_at(ladder, lean).at(rung) - target).length()
    if distance < least { (best, least) = (lean, distance) }
  }

  best
}

// How far a point is from the curve that a rung draws between lying flat and standing upright.
pub fn distance_from_curve(ladder: Ladder, rung: Rung, point: Point) -> F64 {
  var from = pose_at(ladder, 0).at(rung), least = F64.infinity()
  for lean in 10..=upright by 10 {
    to = pose_at(ladder, lean).at(rung)
    least = min(least, distance_to_segment(point, from, to))
    from = to
  }

  least
}

// Where a plain ladder at this lean touches the astroid, which is the edge of all its positions.
pub fn astroid_at(ladder: Ladder, lean: Lean) -> Point {
  vec2(radians(lean).cos().powi(3), radians(lean).sin().powi(3)) * ladder.meters()
}

pub type Curve = line | circle(radius: F64) | ellipse(major: F64, minor: F64)

// Any point that's carried by a sliding segment draws an ellipse. Its half axes are half the
// segment, plus and minus the point's distance from the segment's middle.
pub fn curve_of(ladder: Ladder, rung: Rung) -> Curve {
  flat = pose_at(ladder, 0)
  half = span(ladder) / 2.0
  offset = (flat.at(rung) - flat.foot.mix(flat.top, 0.5)).length()
  if offset < 1e-9 { return :circle(half) }
  if offset.is_near(half, 1e-9) { return :line }
  :ellipse(half + offset, (half - offset).abs())
}
