// A ladder and its cans as a thing with mass: how it moves when it's pushed, and when it's not.
import vectors { vec2 }
import ./ideal
import ./pose { Joint, Point, Pose, across_slope, up_slope }
import ./scene { Ladder, Rung, kilograms_per_meter, top_rung }

pub const gravity = 9.81

// The center of mass, and the slope of each half. The same four numbers also serve for how fast
// those change, and for the forces and torques that change them.
pub data Coordinates { x: F64 = 0.0, y: F64 = 0.0, lower: F64 = 0.0, upper: F64 = 0.0 }
pub Coordinates is vector

pub fn Coordinates.dot(self, other: Coordinates) -> F64 {
  @x * other.x + @y * other.y + @lower * other.lower + @upper * other.upper
}

// A point of the ladder, by how many meters of each half lie between the foot and it.
data Reach { lower: F64 = 0.0, upper: F64 = 0.0 }
Reach is vector

// A symmetric two by two matrix, with a row for each half.
data Pairing { lower: F64 = 0.0, shared: F64 = 0.0, upper: F64 = 0.0 }
Pairing is vector

pub type Body {
  pub readonly mass: F64,
  length: F64,
  pub readonly is_hinged: Bool,
  center: Reach,
  inertia: Pairing,
}

fn reach(length: F64, share: F64) -> Reach {
  Reach { lower: min(share, 0.5) * length, upper: max(share - 0.5, 0.0) * length }
}

fn share_at(rung: Rung) -> F64 { F64(rung) / F64(top_rung) }

// By Simpson's rule, these five lumps have just the mass, center and inertia of two even rails.
const rail_lumps = [(0.0, 1.0), (0.25, 4.0), (0.5, 2.0), (0.75, 4.0), (1.0, 1.0)]

pub fn Body.new(ladder: Ladder) -> Body {
  length = ladder.meters()
  twelfth = length * kilograms_per_meter / 12.0
  var lumps = rail_lumps.map(((share, parts)) => (reach(length, share), parts * twelfth))

  // Sums round differently in another order, and a fall can magnify that.
  for rung in 0..=top_rung {
    if ladder.cans.has(rung) {
      lumps.push((reach(length, share_at(rung)), F64(ladder.can_mass)))
    }
  }

  mass = lumps.sum(lump => lump.1)
  var center = Reach {}, inertia = Pairing {}
  for (at, kilograms) in lumps { center += at * (kilograms / mass) }
  for (at, kilograms) in lumps {
    Reach { lower, upper } = at - center
    inertia += Pairing { lower: lower * lower, shared: lower * upper, upper: upper * upper }
      * kilograms
  }

  Body { mass, length, is_hinged: ladder.is_hinged, center, inertia }
}

pub fn Body.weight(self) -> F64 { @mass * gravity }

// The part of the weight that each joint bears, when each rigid piece hands its own to its ends.
pub fn Body.weight_at(self, joint: Joint) -> F64 {
  (lower, upper) = (@center.lower / @length, @center.upper / @length)
  @weight() * match (@is_hinged, joint) {
    (true, :foot) => 1.0 - 2.0 * lower
    (true, :knee) => 2.0 * (lower - upper)
    (true, :top) => 2.0 * upper
    (false, :foot) => 1.0 - lower - upper
    (false, :knee) => 0.0
    (false, :top) => lower + upper
  }
}

// Where the body is while its ladder is held.
pub fn Body.held_place(self, ladder: Ladder) -> Coordinates {
  lower = ideal.radians(ladder.lean) + ideal.half_bend(ladder)
  upper = ideal.radians(ladder.lean) - ideal.half_bend(ladder)
  foot = ideal.pose_at(ladder, ladder.lean).foot
  center = foot + up_slope(lower) * @center.lower + up_slope(upper) * @center.upper
  Coordinates { x: center.x, y: center.y, lower, upper }
}

// The joints that can meet a surface. A straight ladder's middle never gets there before an end.
pub fn Body.joints(self) -> List<Joint> {
  if @is_hinged { [:foot, :knee, :top] } else { [:foot, :top] }
}

// A joint's position, and how it moves when each half turns.
pub data Lever {
  point: Point,
  by_lower: Point,
  by_upper: Point,
  // The acceleration that it gets just from going round the center of mass.
  swing: Point,
}

pub fn Body.lever(self, joint: Joint, place: Coordinates, velocity: Coordinates) -> Lever {
  arm = reach(@length, share_at(joint.rung)) - @center
  (lower, upper) = (up_slope(place.lower) * arm.lower, up_slope(place.upper) * arm.upper)
  Lever {
    point: vec2(place.x, place.y) + lower + upper,
    by_lower: across_slope(place.lower) * arm.lower,
    by_upper: across_slope(place.upper) * arm.upper,
    swing: -(lower * (velocity.lower * velocity.lower) + upper * (velocity.upper * velocity.upper)),
  }
}

// What one newton in this direction does to the body. Its dot product with the body's velocity is
// also the joint's speed in that direction.
pub fn Lever.along(self, direction: Point) -> Coordinates {
  Coordinates {
    x: direction.x,
    y: direction.y,
    lower: @by_lower.dot(direction),
    upper: @by_upper.dot(direction),
  }
}

pub fn Body.pose(self, place: Coordinates) -> Pose {
  still = Coordinates {}
  Pose {
    foot: @lever(:foot, place, still).point,
    knee: @lever(:knee, place, still).point,
    top: @lever(:top, place, still).point,
  }
}

// The acceleration that a load gives the body.
pub fn Body.acceleration(self, place: Coordinates, load: Coordinates) -> Coordinates {
  (x, y) = (load.x / @mass, load.y / @mass)
  if not @is_hinged {
    turn = (load.lower + load.upper) / (@inertia.lower + 2.0 * @inertia.shared + @inertia.upper)
    return Coordinates { x, y, lower: turn, upper: turn }
  }

  shared = @inertia.shared * (place.lower - place.upper).cos()
  determinant = @inertia.lower * @inertia.upper - shared * shared
  lower = (@inertia.upper * load.lower - shared * load.upper) / determinant
  upper = (@inertia.lower * load.upper - shared * load.lower) / determinant
  Coordinates { x, y, lower, upper }
}

// The load when nothing touches it: its weight, and each half's tug on the other as it swings.
pub fn Body.own_load(self, place: Coordinates, velocity: Coordinates) -> Coordinates {
  tug = @inertia.shared * (place.lower - place.upper).sin()
  Coordinates {
    y: -@weight(),
    lower: -tug * velocity.upper * velocity.upper,
    upper: tug * velocity.lower * velocity.lower,
  }
}

// Its kinetic and potential energy together, in joules.
pub fn Body.energy(self, place: Coordinates, velocity: Coordinates) -> F64 {
  Coordinates { x, y, lower, upper } = velocity
  shared = @inertia.shared * (place.lower - place.upper).cos()
  turning =
    @inertia.lower * lower * lower + 2.0 * shared * lower * upper + @inertia.upper * upper * upper
  (@mass * (x * x + y * y) + turning) / 2.0 + @weight() * place.y
}
