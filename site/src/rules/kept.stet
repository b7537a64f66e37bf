// A fall that has been kept. Working one out can take seconds, so besides what it takes to replay
// it, this holds all that's drawn or said of it.
import json { Json }
import ./board { Board }
import ./body { Body }
import ./fall { Fall, Flight }
import ./film { Frame, Kick }
import ./lessons { Lesson }
import ./scene { Ladder, Room, Rung, Scene, full_strength, top_rung }
import ./sketch
import ./story { Landing, Leaving }

// What one ladder did. `paths` has each chalk's whole trace, as it's drawn.
pub data Outcome is Json {
  paths: Map<Rung, Text>,
  leaving: Leaving?,
  landing: Landing?,
  stays_put: Bool,
}

// Two falls are the same just when they have the same causes.
pub data Causes { room: Room, ladders: List<Ladder>, kicks: List<Kick> }

pub fn Causes.new(scene: Scene, kicks: List<Kick>) -> Causes {
  Causes { room: scene.room, ladders: scene.ladders.map(as_it_falls), kicks }
}

// Neither chalk nor the hand's curves affect a fall. Nor does the bend of a plain ladder, or the
// weight of cans that aren't there.
fn as_it_falls(ladder: Ladder) -> Ladder {
  var bare = Ladder { ..ladder, sweep: none, chalks: Set() }
  if not bare.is_hinged { bare.bend = Ladder {}.bend }
  if bare.cans.is_empty() { bare.can_mass = Ladder {}.can_mass }
  bare
}

// Falls are the same just when their surfaces, ladders, leans and kicks are.
pub proof fn causes_tell_falls_apart(a: Scene, b: Scene, a_kicks: List<Kick>, b_kicks: List<Kick>) {
  claim (Causes(a, a_kicks) == Causes(b, b_kicks))
    == (a.room == b.room
      and a_kicks == b_kicks
      and a.ladders.size == b.ladders.size
      and every i, ladder in a.ladders { fall_alike(ladder, b.ladders[i]) })
}

// Falls that count as the same start alike, to the last bit. The rest of a film comes only from its
// first frame and its kicks.
pub proof fn same_falls_start_alike(a: Scene, b: Scene, kicks: List<Kick>, index: Size) {
  require Causes(a, kicks) == Causes(b, kicks), index < a.ladders.size
  claim if Frame.first(a.ladders[index], a.room) returns first {
    if Frame.first(b.ladders[index], b.room) returns second { identical(first, second) }
  }

  causes_tell_falls_apart(a, b, kicks, kicks)
  (x, y) = (a.ladders[index], b.ladders[index])
  prove fall_alike(x, y)
  prove identical(Body(x), Body(y))
  prove identical(Body(x).held_place(x), Body(y).held_place(y))
}

spec fn fall_alike(a: Ladder, b: Ladder) -> Bool {
  a.side == b.side
    and a.length == b.length
    and a.lean == b.lean
    and a.is_hinged == b.is_hinged
    and (not a.is_hinged or a.bend == b.bend)
    and a.cans == b.cans
    and (a.cans.is_empty() or a.can_mass == b.can_mass)
}

pub fn causes_of(fall: Fall) -> Causes { Causes(fall.scene, fall.kicks()) }

// `scene` has the leans that the fall started from, and the chalks, curves and slider that it
// was kept with.
pub type Kept {
  pub readonly lesson: Lesson,
  pub readonly scene: Scene,
  pub readonly kicks: List<Kick>,
  pub readonly outcomes: List<Outcome>,
}
  claim @outcomes.size == @scene.ladders.size
  // Each chalk has exactly one trace, and a bare rung has none.
  claim every i, it in @outcomes {
    every rung in 0..=top_rung { it.paths.has(rung) == @scene.ladders[i].chalks.has(rung) }
  }

pub Kept is Json {
  version = 2
  fn upgrade(take old: KeptV1) -> Kept {
    kicks = old.kicks.map(frame => Kick { frame, strength: full_strength })
    Kept { lesson: old.lesson, scene: old.scene, kicks, outcomes: old.outcomes }
  }
}

// A fall as it was saved before a kick had a strength.
type KeptV1 { lesson: Lesson, scene: Scene, kicks: List<Size>, outcomes: List<Outcome> }
  claim @outcomes.size == @scene.ladders.size
  claim every i, it in @outcomes {
    every rung in 0..=top_rung { it.paths.has(rung) == @scene.ladders[i].chalks.has(rung) }
  }

pub KeptV1 is Json

// The whole of the board's fall, or none if it has none.
pub fn Kept.of(lesson: Lesson, board: Board) -> Kept? {
  claim (result is none) == (board.fall is none)

  // It's the same fall as the board's.
  claim if result is some(kept) and board.fall is some(fall) { kept.causes() == causes_of(fall) }

  // It has the board's set-up, chalks and guided curves, at the leans that the fall started from.
  claim if result is some(kept) and board.fall is some(fall) {
    kept.lesson == lesson
      and kept.scene.room == board.scene.room
      and kept.scene.kick_strength == board.scene.kick_strength
      and kept.scene.ladders.size == board.scene.ladders.size
      and every i, ladder in board.scene.ladders {
        identical(kept.scene.ladders[i], Ladder { ..ladder, lean: fall.scene.ladders[i].lean })
      }
  }

  fall = try board.fall
  count = board.scene.ladders.size
  ladders = List.filled_by(count, i => {
    Ladder { ..board.scene.ladders[i], lean: fall.scene.ladders[i].lean }
  })

  outcomes = List.filled_by(count, i => outcome(board, i, fall.flights[i]))
  Kept { lesson, scene: Scene { ..board.scene, ladders }, kicks: fall.kicks(), outcomes }
}

pub fn Kept.causes(self) -> Causes { Causes(@scene, @kicks) }

fn outcome(board: Board, index: Size, flight: Flight) -> Outcome {
  require index < board.scene.ladders.size
  claim every rung: Rung {
    result.paths.has(rung) == board.scene.ladders[index].chalks.has(rung)
  }

  side = board.scene.ladders[index].side
  traces = board.traces(index, :free, flight.film.last_frame())
  paths = Map.of(traces, it => (it.rung, sketch.curve(side, sketch.thinned(it.points))))
  Outcome {
    paths,
    leaving: flight.leaving,
    landing: flight.landing,
    stays_put: flight.beats.any(it => it.event == :stood),
  }
}
