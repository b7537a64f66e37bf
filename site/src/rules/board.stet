// Everything that's on the blackboard. A guided run is kept as each ladder's sweep, and the free
// run as one Fall. Traces are worked out from those, so going over a curve again can't double it.
import ./fall { Fall }
import ./ideal
import ./pose { Point, Pose }
import ./scene { Ladder, Lean, Rung, Scene, top_rung }

pub type Run = guided | free

pub type Board { pub readonly scene: Scene, pub readonly fall: Frozen<Fall>? }
  // The free run on the board is never left over from other ladders, cans or surfaces.
  claim if @fall is some(fall) { is_same_apparatus(fall.scene, @scene) }

// Whether two scenes differ only in their chalks, and in what the hand has done.
fn is_same_apparatus(a: Scene, b: Scene) -> Bool {
  a.room == b.room and a.ladders.map(build) == b.ladders.map(build)
}

fn build(ladder: Ladder) -> Ladder { Ladder { ..ladder, lean: 0, sweep: none, chalks: Set() } }

pub fn Board.new(scene: Scene) -> Board { Board { scene, fall: none } }

// Puts up a changed scene. The free run stays if it could still have happened there.
pub fn Board.set_scene(edit self, scene: Scene) {
  claim identical(@scene, scene)
  claim @fall is none or identical(@fall, old @fall)
  claim if is_same_apparatus(old @scene, scene) { identical(@fall, old @fall) }

  if not is_same_apparatus(@scene, scene) { @fall = none }
  @scene = scene
}

pub fn Board.guide(edit self, index: Size, lean: Lean) {
  require index < @scene.ladders.size
  claim identical(@fall, old @fall)
  claim @scene.ladders.size == old @scene.ladders.size and @scene.ladders[index].lean == lean

  @scene.ladders[index].guide(lean)
}

// A new free run takes the place of the last one.
pub fn Board.let_go(edit self, is_kicked: Bool) {
  claim identical(@scene, old @scene)
  claim @fall is some(fall) and identical(fall.scene, @scene)

  @fall = Frozen.of(Fall(@scene, is_kicked))
}

pub fn Board.kick_again(edit self, frame: Size) {
  claim identical(@scene, old @scene)

  if @fall is some(fall) { @fall = Frozen.of(fall.kicked_at(frame)) }
}

pub fn Board.wipe(edit self) {
  claim @fall is none and every ladder in @scene.ladders { ladder.sweep is none }

  @fall = none
  @scene.ladders = @scene.ladders.map(ladder => Ladder { ..ladder, sweep: none })
}

// The poses that one ladder went through in a run. A free run is cut off after `frame`.
pub fn Board.poses(self, index: Size, run: Run, frame: Size) -> List<Pose> {
  require index < @scene.ladders.size

  match run {
    :guided => guided_poses(@scene.ladders[index])
    :free => free_poses(@fall, index, frame)
  }
}

fn guided_poses(ladder: Ladder) -> List<Pose> {
  sweep = ladder.sweep else return []
  ideal.samples(sweep).map(lean => ideal.pose_at(ladder, lean))
}

fn free_poses(fall: Frozen<Fall>?, index: Size, frame: Size) -> List<Pose> {
  film = (fall else return []).flights[index].film
  film.frames[..min(frame, film.last_frame()) + 1].map(it => it.pose)
}

pub data Trace { rung: Rung, points: List<Point> }

pub fn Board.traces(self, index: Size, run: Run, frame: Size) -> List<Trace> {
  require index < @scene.ladders.size

  // Each chalk has exactly one trace in each run, and a bare rung has none.
  claim every rung: Rung {
    result.count(it => it.rung == rung)
      == if @scene.ladders[index].chalks.has(rung) { 1 } else { 0 }
  }

  // A trace is the path of its own rung, in that run alone.
  claim every it in result {
    identical(it.points, @poses(index, run, frame).map(pose => pose.at(it.rung)))
  }

  poses = @poses(index, run, frame)
  chalks = @scene.ladders[index].chalks
  var traces = List<Trace>()
  for rung in 0..=top_rung {
    invariant every other: Rung {
      traces.count(it => it.rung == other) == if other < rung and chalks.has(other) { 1 } else { 0 }
    }

    if chalks.has(rung) {
      traces.push(Trace { rung, points: poses.map(pose => pose.at(rung)) })
    }
  }

  traces
}

// Guiding never changes the fall, and falling never changes the scene. So by these two lemmas,
// neither kind of run can disturb the other's traces.
pub proof fn free_run_needs_only_the_fall(a: Board, b: Board, index: Size, frame: Size) {
  require identical(a.fall, b.fall), index < a.scene.ladders.size, index < b.scene.ladders.size
  claim identical(a.poses(index, :free, frame), b.poses(index, :free, frame))
}

pub proof fn guided_run_needs_only_the_scene(a: Board, b: Board, index: Size, frame: Size) {
  require identical(a.scene, b.scene), index < a.scene.ladders.size
  claim identical(a.poses(index, :guided, frame), b.poses(index, :guided, 0))
}
