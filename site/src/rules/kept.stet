// A fall that has been kept. Working one out can take seconds, so besides what it takes to replay
// it, this holds all that's drawn or said of it.
import json { Json }
import ./board { Board, Trace }
import ./fall { Fall, Flight }
import ./lessons { Lesson }
import ./scene { Ladder, Room, Rung, Scene, Side, top_rung }
import ./sketch

// `share` compares the top's height with where it started.
pub data Leaving is Json { frame: Size, height: F64, share: F64 }
pub data Landing is Json { frame: Size, speed: F64 }

// What one ladder did. `paths` has each chalk's whole trace, as it's drawn.
pub data Outcome is Json {
  paths: Map<Rung, Text>,
  leaving: Leaving?,
  landing: Landing?,
  stays_put: Bool,
}

// Two falls are the same just when they have the same causes.
pub data Causes { room: Room, ladders: List<Ladder>, kicks: List<Size> }

pub fn Causes.new(scene: Scene, kicks: List<Size>) -> Causes {
  Causes { room: scene.room, ladders: scene.ladders.map(as_it_falls), kicks }
}

// Neither chalk nor the hand's curves affect a fall. Nor does the bend of a plain ladder, or the
// weight of cans that aren't there.
fn as_it_falls(ladder: Ladder) -> Ladder {
  var bare = Ladder { ..ladder, sweep: none, chalks: Set() }
  if not bare.is_hinged { bare.bend = Ladder {}.bend }
  if bare.cans.is_empty() { bare.can_mass = Ladder {}.can_mass }
  bare
}

pub fn causes_of(fall: Fall) -> Causes { Causes(fall.scene, fall.kicks()) }

// `scene` has the leans that the fall started from, and the chalks and curves that it was kept
// with.
pub type Kept {
  pub readonly lesson: Lesson,
  pub readonly scene: Scene,
  pub readonly kicks: List<Size>,
  pub readonly outcomes: List<Outcome>,
}
  claim @outcomes.size == @scene.ladders.size
  // Each chalk has exactly one trace, and a bare rung has none.
  claim every i, it in @outcomes {
    every rung in 0..=top_rung { it.paths.has(rung) == @scene.ladders[i].chalks.has(rung) }
  }

pub Kept is Json

// The whole of the board's fall, or none if it has none.
pub fn Kept.of(lesson: Lesson, board: Board) -> Kept? {
  fall = try board.fall
  var scene = copy board.scene, outcomes = List<Outcome>()
  for index, flight in fall.flights {
    scene.ladders[index].lean = fall.scene.ladders[index].lean
    traces = board.traces(index, :free, flight.film.last_frame())
    outcomes.push(outcome(flight, scene.ladders[index].side, traces))
  }

  Kept { lesson, scene, kicks: fall.kicks(), outcomes }
}

pub fn Kept.causes(self) -> Causes { Causes(@scene, @kicks) }

fn outcome(flight: Flight, side: Side, traces: [Trace]) -> Outcome {
  var paths = Map<Rung, Text>()
  for trace in traces {
    paths[trace.rung] = sketch.curve(side, sketch.thinned(trace.points))
  }

  Outcome {
    paths,
    leaving: first_leaving(flight),
    landing: first_landing(flight),
    stays_put: flight.beats.any(it => it.event == :stood),
  }
}

fn first_leaving(flight: Flight) -> Leaving? {
  for beat in flight.beats {
    if beat.event is :parted(parting) {
      return Leaving { frame: beat.frame, height: parting.height, share: parting.share }
    }
  }

  none
}

fn first_landing(flight: Flight) -> Landing? {
  for beat in flight.beats {
    if beat.event is :landed(speed) { return Landing { frame: beat.frame, speed } }
  }

  none
}
