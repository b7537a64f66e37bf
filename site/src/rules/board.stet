// Everything that's on the blackboard. A guided run is kept as each ladder's sweep, and the free
// run as one Fall. Traces are worked out from those, so going over a curve again can't double it.
import ./fall { Fall }
import ./film { Kick }
import ./ideal
import ./motion
import ./pose { Point, Pose }
import ./scene { Ladder, Lean, Rung, Scene, Strength, top_rung }

pub type Run = guided | free

pub type Board { pub readonly scene: Scene, pub readonly fall: Frozen<Fall>? }
  // The free run on the board is never left over from other ladders, cans or surfaces.
  claim if @fall is some(fall) { is_same_apparatus(fall.scene, @scene) }

// Whether two scenes differ only in their chalks, the next kick, and what the hand has done.
fn is_same_apparatus(a: Scene, b: Scene) -> Bool {
  claim result
    == (a.room == b.room
      and a.ladders.size == b.ladders.size
      and every i, ladder in a.ladders { are_built_alike(ladder, b.ladders[i]) })

  a.room == b.room and a.ladders.map(build) == b.ladders.map(build)
}

spec fn are_built_alike(a: Ladder, b: Ladder) -> Bool {
  a.side == b.side
    and a.length == b.length
    and a.is_hinged == b.is_hinged
    and a.bend == b.bend
    and a.cans == b.cans
    and a.can_mass == b.can_mass
}

fn build(ladder: Ladder) -> Ladder { Ladder { ..ladder, lean: 0, sweep: none, chalks: Set() } }

pub fn Board.new(scene: Scene) -> Board { Board { scene, fall: none } }

// Puts up a changed scene. The free run stays if it could still have happened there.
pub fn Board.set_scene(edit self, scene: Scene) {
  claim identical(@scene, scene)
  claim @fall is none or identical(@fall, old @fall)
  claim if is_same_apparatus(old @scene, scene) { identical(@fall, old @fall) }

  if not is_same_apparatus(@scene, scene) { @fall = none }
  @scene = scene
}

pub fn Board.guide(edit self, index: Size, lean: Lean) {
  require index < @scene.ladders.size
  claim identical(@fall, old @fall)
  claim @scene.ladders.size == old @scene.ladders.size and @scene.ladders[index].lean == lean
  claim every other, ladder in @scene.ladders {
    other == index or identical(ladder, (old @scene).ladders[other])
  }

  @scene.ladders[index].guide(lean)
}

pub fn Board.set_kick_strength(edit self, strength: Strength) {
  claim identical(@fall, old @fall)
  claim identical(@scene, Scene { ..old @scene, kick_strength: strength })

  @scene.kick_strength = strength
}

// A new free run takes the place of the last one.
pub fn Board.let_go(edit self, is_kicked: Bool) {
  claim identical(@scene, old @scene)
  claim @fall is some(fall) and identical(fall.scene, @scene)

  // A kick goes to every ladder, at the strength that's set.
  claim @fall is some(fall) and every it in fall.flights {
    it.film.opening_kick() == if is_kicked { some(@scene.kick_strength) } else { none }
  }

  // It never shoves with any other.
  claim if is_kicked and @fall is some(fall) {
    every it in fall.flights { it.film.shoves_with(@scene.kick_strength, 0) }
  }

  @fall = Frozen.of(Fall(@scene, if is_kicked { @scene.kick_strength } else { none }))
}

pub fn Board.kick_again(edit self, frame: Size) {
  claim identical(@scene, old @scene)
  claim if (old @fall) is some(before) {
    @fall is some(after) and every i, it in before.flights {
      after.flights[i].film.adds_kick_to(it.film, frame, @scene.kick_strength)
    }
  }

  // From then on, no ladder is shoved with any strength but the one that's set.
  claim if @fall is some(after) {
    every it in after.flights { it.film.shoves_with(@scene.kick_strength, frame) }
  }

  if @fall is some(fall) {
    @fall = Frozen.of(fall.kicked_at(frame, @scene.kick_strength))
  }
}

// Lets the ladders go, and gives them these kicks.
pub fn Board.replay(edit self, kicks: [Kick]) {
  claim identical(@scene, old @scene)
  claim @fall is some(fall) and identical(fall.scene, @scene)

  @fall = Frozen.of(Fall.with_kicks(@scene, kicks))
}

pub fn Board.wipe(edit self) {
  claim @fall is none and every ladder in @scene.ladders { ladder.sweep is none }

  @fall = none
  @scene.ladders = @scene.ladders.map(ladder => Ladder { ..ladder, sweep: none })
}

// The poses that one ladder went through in a run. A free run is cut off after `frame`.
pub fn Board.poses(self, index: Size, run: Run, frame: Size) -> List<Pose> {
  require index < @scene.ladders.size

  match run {
    :guided => guided_poses(@scene.ladders[index])
    :free => free_poses(@fall, index, frame)
  }
}

fn guided_poses(ladder: Ladder) -> List<Pose> {
  sweep = ladder.sweep else return []
  ideal.samples(sweep).map(lean => ideal.pose_at(ladder, lean))
}

fn free_poses(fall: Frozen<Fall>?, index: Size, frame: Size) -> List<Pose> {
  film = (fall else return []).flights[index].film
  film.frames[..min(frame, film.last_frame()) + 1].map(it => it.pose)
}

pub data Trace { rung: Rung, points: List<Point> }

// A point for each of the sweep's leans, in order, and none if the ladder hasn't been guided.
spec fn follows_hand(trace: Trace, ladder: Ladder) -> Bool {
  sweep = ladder.sweep else return trace.points.is_empty()
  leans = ideal.samples(sweep)
  trace.points.size == leans.size and every i, lean in leans {
    identical(trace.points[i], ideal.pose_at(ladder, lean).at(trace.rung))
  }
}

// A point for each frame of this ladder's own film, from its release up to and including `frame`.
spec fn follows_fall(trace: Trace, fall: Frozen<Fall>?, index: Size, frame: Size) -> Bool {
  recorded = fall else return trace.points.is_empty()
  frames = recorded.flights[index].film.frames
  trace.points.size == min(frame + 1, frames.size)
    and every i, point in trace.points { identical(point, frames[i].pose.at(trace.rung)) }
}

pub fn Board.traces(self, index: Size, run: Run, frame: Size) -> List<Trace> {
  require index < @scene.ladders.size

  // Each chalk has exactly one trace in each run, and a bare rung has none.
  claim every rung: Rung {
    result.count(it => it.rung == rung)
      == if @scene.ladders[index].chalks.has(rung) { 1 } else { 0 }
  }

  // A trace is the path of its own rung, in that run alone.
  claim every it in result {
    identical(it.points, @poses(index, run, frame).map(pose => pose.at(it.rung)))
  }

  // The same again, in words that don't rely on `poses`.
  claim every it in result {
    match run {
      :guided => follows_hand(it, @scene.ladders[index])
      :free => follows_fall(it, @fall, index, frame)
    }
  }

  poses = @poses(index, run, frame)
  chalks = @scene.ladders[index].chalks
  var traces = List<Trace>()
  for rung in 0..=top_rung {
    invariant every other: Rung {
      traces.count(it => it.rung == other) == if other < rung and chalks.has(other) { 1 } else { 0 }
    }

    if chalks.has(rung) {
      traces.push(Trace { rung, points: poses.map(pose => pose.at(rung)) })
    }
  }

  traces
}

// Guiding never changes the fall, and falling never changes the scene. So by these two lemmas,
// neither kind of run can disturb the other's traces.
pub proof fn free_run_needs_only_the_fall(a: Board, b: Board, index: Size, frame: Size) {
  require identical(a.fall, b.fall), index < a.scene.ladders.size, index < b.scene.ladders.size
  claim identical(a.poses(index, :free, frame), b.poses(index, :free, frame))
}

pub proof fn guided_run_needs_only_the_scene(a: Board, b: Board, index: Size, frame: Size) {
  require identical(a.scene, b.scene), index < a.scene.ladders.size
  claim identical(a.poses(index, :guided, frame), b.poses(index, :guided, 0))
}

// Every force in the fall on the board obeys the friction that its surface has now.
pub proof fn fall_obeys_the_room(board: Board, index: Size) {
  require index < board.scene.ladders.size
  claim if board.fall is some(fall) {
    every frame in fall.flights[index].film.frames {
      every touch in frame.motion.touches {
        motion.is_lawful(touch, board.scene.room, board.scene.ladders[index].side)
      }
    }
  }
}
