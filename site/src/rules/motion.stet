// A free ladder, moved on by one small step of time.
import vectors { vec2 }
import ./body { Body, Coordinates, Lever }
import ./boot { Boot }
import ./contact { Reaction }
import ./pose { Joint, Point, Pose }
import ./rest { resting_touches }
import ./scene { Ladder, Room, Roughness, Side, Strength, room_width }
import ./solver { Axis, Constraint, Searches, Start, obeys_friction, slowest_slide }

pub const steps_per_second = 1200
pub const step_seconds = 1.0 / F64(steps_per_second)

// No joint covers this many meters in one step, so a surface that's further off can be ignored.
const nearby = 0.08

// A joint that arrives slower than this settles, and doesn't knock or bounce.
const softest_knock = 0.5

// The surfaces, as a ladder sees them. The floor gives back some speed, and plaster gives none.
pub table Face | outward: Point  | along: Point   | offset: F64 | bounce: F64 {
  wall         | vec2(1.0, 0.0)  | vec2(0.0, 1.0) | 0.0         | 0.0
  floor        | vec2(0.0, 1.0)  | vec2(1.0, 0.0) | 0.0         | 0.35
  far_wall     | vec2(-1.0, 0.0) | vec2(0.0, 1.0) | room_width  | 0.0
}

pub fn Face.gap(self, point: Point) -> F64 { @outward.dot(point) + @offset }

// A surface's force on a joint, during one step.
pub data Touch {
  joint: Joint,
  face: Face,
  point: Point,
  reaction: Reaction,
  // The joint's speed along the surface, and the speed at which it struck, if it has just struck.
  slide: F64 = 0.0,
  knock: F64 = 0.0,
}

// The whole force, with x away from the ladder's wall and y up.
pub fn Touch.force(self) -> Point {
  @face.outward * @reaction.push + @face.along * @reaction.sideways
}

pub fn Touch.is_sliding(self) -> Bool {
  @reaction.grip == :slipping and @slide.abs() > slowest_slide
}

// A force comes from its own surface, and obeys the law of friction. If the joint slides at even a
// hundredth of a millimeter a second, the page says that it slips.
pub spec fn is_lawful(touch: Touch, room: Room, side: Side) -> Bool {
  touch.reaction.roughness == own_roughness(touch.face, room, side)
    and obeys_friction(touch.reaction, touch.slide)
    and (if touch.slide.abs() >= 0.00001 { touch.is_sliding() })
}

spec fn own_roughness(face: Face, room: Room, side: Side) -> Roughness {
  match (face, side) {
    (:floor, _) => room.floor
    (:wall, :left) | (:far_wall, :right) => room.left_wall
    (:wall, :right) | (:far_wall, :left) => room.right_wall
  }
}

pub type Motion {
  pub readonly body: Body,
  pub readonly room: Room,
  pub readonly side: Side,
  place: Coordinates,
  pub readonly velocity: Coordinates = Coordinates {},
  // How the velocity changed in the latest step, unless that was by a knock.
  trend: Coordinates = Coordinates {},
  pub readonly boot: Boot = Boot(),
  searches: Searches = Searches(),
  // Only the surfaces that pushed in the latest step are here.
  pub readonly touches: List<Touch> = [],
}
  claim every touch in @touches { is_lawful(touch, @room, @side) }
  claim if @boot.rested_on is some(before) {
    every touch in before { is_lawful(touch, @room, @side) and not touch.is_sliding() }
  }

// The ladder at the instant that the hand lets go, with the forces that it's about to feel.
pub fn Motion.released(ladder: Ladder, room: Room) -> Motion {
  claim identical(result.body, Body(ladder)) and result.room == room and result.side == ladder.side

  body = Body(ladder)
  still = Motion { body, room, side: ladder.side, place: body.held_place(ladder) }
  var trial = copy still
  trial.step()
  Motion { ..still, touches: trial.touches }
}

pub fn Motion.center(self) -> Point { vec2(@place.x, @place.y) }
pub fn Motion.pose(self) -> Pose { @body.pose(@place) }
pub fn Motion.is_still(self) -> Bool { solver.is_still(@velocity) }

// Where a joint was before the latest step.
pub fn Motion.last_point(self, joint: Joint) -> Point {
  @body.lever(joint, @place - @velocity * step_seconds, @velocity).point
}

// The velocity belongs to the middle of the last step, so the place is taken there too.
pub fn Motion.energy(self) -> F64 {
  @body.energy(@place - @velocity * (step_seconds / 2.0), @velocity)
}

pub fn Motion.touch(self, joint: Joint, face: Face) -> Touch? {
  try @touches.first_where(touch => touch.joint == joint and touch.face == face)
}

pub fn Motion.push(self, joint: Joint, face: Face) -> F64 {
  @touch(joint, face)?.reaction.push else 0.0
}

// It takes over from any kick that's still shoving.
pub fn Motion.kick(edit self, strength: Strength) {
  @boot = Boot.kicking(strength, resting_touches(self))
}

pub fn Motion.without_boot(self) -> Motion { Motion { ..self, boot: Boot() } }

pub fn Motion.step(edit self) {
  claim identical(@body, old @body) and @room == old @room and @side == old @side
  claim @boot.strength == old @boot.strength

  var touches = @approaches()
  has_knock = touches.any(touch => touch.knock > 0.0)

  // The velocity is half a step behind the place. A knock makes it useless as a guide to the step.
  turning = if has_knock { Coordinates {} } else { @velocity + @trend / 2.0 }
  var constraints = touches.map(touch => @constraint(touch, turning))
  load = @body.own_load(@place, turning) + @boot.load(@body, @place, @velocity)
  free = @velocity + @body.acceleration(@place, load) * step_seconds
  var searches = copy @searches
  velocity = @answer(edit constraints, free, has_knock, edit searches)
    else panic("no forces obey all of this ladder's contacts")
  for i, constraint in constraints {
    invariant touches.size == constraints.size
    invariant every j, it in touches {
      constraints[j].reaction.roughness == own_roughness(it.face, @room, @side)
        and (if j < i and it.reaction.grip != :apart { is_lawful(it, @room, @side) })
    }

    touches[i].reaction = constraint.reaction
    touches[i].slide = constraint.along.excess(velocity)
  }

  @trend = if has_knock { Coordinates {} } else { velocity - @velocity }
  @velocity = velocity
  @searches = searches
  @place += velocity * step_seconds
  @touches = touches.filter(touch => touch.reaction.grip != :apart)
  @boot.step(@velocity)
}

// With strong friction, a bounce at a fixed share of the speed can add energy, which is known as
// Kane's paradox. Such a knock lands dead instead.
fn Motion.answer(
  self,
  edit constraints: List<Constraint>,
  free: Coordinates,
  has_knock: Bool,
  edit searches: Searches,
) -> Coordinates? {
  claim constraints.size == old constraints.size
  claim every i, it in constraints {
    it.reaction.roughness == (old constraints)[i].reaction.roughness
  }

  claim if result is some(velocity) {
    every it in constraints { obeys_friction(it.reaction, it.along.excess(velocity)) }
  }

  velocity = try solver.solve(edit constraints, free, edit searches, start: @start())
  if not has_knock or @body.energy(@place, velocity) <= @body.energy(@place, free) {
    return velocity
  }

  for edit constraint in constraints {
    constraint.outward.target = min(constraint.outward.target, 0.0)
  }

  solver.solve(edit constraints, free, edit searches)
}

fn Motion.start(self) -> Start {
  if not @is_still() { :moving } else if @boot.is_felt() { :strained } else { :resting }
}

fn Motion.approaches(self) -> List<Touch> {
  claim every it in result {
    it.reaction.roughness == own_roughness(it.face, @room, @side)
  }

  var touches = List<Touch>()
  for joint in @body.joints() {
    lever = @body.lever(joint, @place, @velocity)
    for face in Face.all {
      if face.gap(lever.point) < nearby { touches.push(@approach(joint, face, lever)) }
    }
  }

  touches
}

// A touch that may happen in this step, with the last step's reaction as a guess.
fn Motion.approach(self, joint: Joint, face: Face, lever: Lever) -> Touch {
  speed = -lever.along(face.outward).dot(@velocity)
  strikes = speed > softest_knock and speed * step_seconds > face.gap(lever.point)
  reaction = match @touch(joint, face) {
    some(last) if last.knock == 0.0 => last.reaction
    else => Reaction.apart(@roughness(face))
  }

  Touch { joint, face, point: lever.point, reaction, knock: if strikes { speed } else { 0.0 } }
}

pub fn Motion.roughness(self, face: Face) -> Roughness {
  @room.roughness(match face {
    :wall => @side.wall
    :floor => :floor
    :far_wall => @side.far_wall
  })
}

fn Motion.constraint(self, touch: Touch, turning: Coordinates) -> Constraint {
  (face, lever) = (touch.face, @body.lever(touch.joint, @place, turning))
  closing = -face.gap(touch.point) / step_seconds
  Constraint {
    outward: @axis(
      lever,
      face.outward,
      if touch.knock > 0.0 { touch.knock * face.bounce } else { closing },
    ),
    along: @axis(lever, face.along, 0.0),
    reaction: touch.reaction,
  }
}

// A joint moves on an arc during the step. Allowing for that keeps a gripped foot from creeping.
fn Motion.axis(self, lever: Lever, direction: Point, speed: F64) -> Axis {
  gauge = lever.along(direction)
  effect = @body.acceleration(@place, gauge) * step_seconds
  Axis { gauge, effect, target: speed - lever.swing.dot(direction) * step_seconds / 2.0 }
}
