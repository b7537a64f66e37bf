// What the teacher has set up: a room, and the ladders that lean in it. Every measure is a whole
// number of some small unit, so that a scene is saved and compared exactly.
import json { Json }

pub const room_width = 8.0
pub const kilograms_per_meter = 3.0
pub const max_ladders = 3

// Rung 0 is the foot. A hinged ladder has its hinge at the middle rung.
pub const middle_rung = 5
pub const top_rung = 10
pub type Rung = Int where 0 <= it <= top_rung

// The angle from the floor to the line between foot and top, in tenths of a degree.
pub const upright = 900
pub type Lean = Int where 0 <= it <= upright

// A coefficient of friction, in hundredths. The roughest is like rubber on concrete. As two
// surfaces near 100, a point jams in their corner, and rigid bodies no longer give an answer.
pub const roughest = 90
pub type Roughness = Int where 0 <= it <= roughest
pub const icy: Roughness = 0
pub const rough: Roughness = 60

// The most that a kick shoves a foot with, as a percentage of its ladder's loaded weight.
pub const gentlest = 5
pub const full_strength = 100
pub type Strength = Int where gentlest <= it <= full_strength

pub type Centimeters = Int where 250 <= it <= 450
pub type BendDegrees = Int where 10 <= it <= 90
pub type Kilograms = Int where 2 <= it <= 40

pub table Surface | label: Str {
  left_wall       | "Left wall"
  floor           | "Floor"
  right_wall      | "Right wall"
}

pub table Side | wall: Surface | far_wall: Surface {
  left         | :left_wall    | :right_wall
  right        | :right_wall   | :left_wall
}

pub Side is Json

pub data Room { left_wall: Roughness = icy, floor: Roughness = icy, right_wall: Roughness = icy }
pub Room is Json

pub fn Room.roughness(self, surface: Surface) -> Roughness {
  match surface {
    :left_wall => @left_wall
    :floor => @floor
    :right_wall => @right_wall
  }
}

pub fn Room.set_roughness(edit self, surface: Surface, roughness: Roughness) {
  claim @roughness(surface) == roughness
  claim every other: Surface {
    other == surface or @roughness(other) == (old self).roughness(other)
  }

  match surface {
    :left_wall => @left_wall = roughness
    :floor => @floor = roughness
    :right_wall => @right_wall = roughness
  }
}

// The leans that a ladder has been guided through. A hand can't skip any, so they make one range.
pub data Sweep { low: Lean, high: Lean } where low <= high
pub Sweep is Json

pub data Ladder {
  side: Side = :left,
  length: Centimeters = 400,
  is_hinged: Bool = false,
  // How far the hinge is bent while the ladder is held. A plain ladder ignores it.
  bend: BendDegrees = 26,
  lean: Lean = 720,
  sweep: Sweep? = none,
  chalks: Set<Rung> = Set(),
  cans: Set<Rung> = Set(),
  can_mass: Kilograms = 10,
}

pub Ladder is Json

pub fn Ladder.meters(self) -> F64 { F64(@length) / 100.0 }

// Moves the ladder by hand, which adds every lean on the way to its sweep.
pub fn Ladder.guide(edit self, lean: Lean) {
  claim identical(self, Ladder { ..old self, lean, sweep: @sweep })
  claim if lean != old @lean { @has_swept(lean) and @has_swept(old @lean) }
  claim every earlier: Lean {
    if (old self).has_swept(earlier) { @has_swept(earlier) }
  }

  // The sweep reaches no further than the hand has been.
  claim if @sweep is some(now) {
    (now.low == lean or now.low == old @lean or now.low == (old @sweep)?.low)
      and (now.high == lean or now.high == old @lean or now.high == (old @sweep)?.high)
  }

  if lean == @lean { return }
  before = @sweep else Sweep { low: lean, high: lean }
  @sweep = Sweep {
    low: min(before.low, min(@lean, lean)),
    high: max(before.high, max(@lean, lean)),
  }

  @lean = lean
}

pub fn Ladder.has_swept(self, lean: Lean) -> Bool {
  sweep = @sweep else return false
  sweep.low <= lean <= sweep.high
}

// Adds the rung if it's missing, and otherwise takes it out.
pub fn toggle(edit rungs: Set<Rung>, rung: Rung) {
  claim every other: Rung {
    rungs.has(other) == ((old rungs).has(other) != (other == rung))
  }

  if rungs.has(rung) { rungs.swap_remove(rung) } else { rungs.add(rung) }
}

pub type Ladders = List<Ladder> where 1 <= it.size <= max_ladders

// `kick_strength` is that of the next kick. Those that have been given each keep their own.
pub data Scene { room: Room, ladders: Ladders, kick_strength: Strength = full_strength }
pub Scene is Json
