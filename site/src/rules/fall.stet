// A free run of every ladder in a scene, on one clock.
import ./diagram { Diagram }
import ./film { Film, Frame, Kick }
import ./motion { is_lawful }
import ./scene { Scene, Strength }
import ./story { Beat, Landing, Leaving }

// One ladder's part in a fall.
pub type Flight {
  pub readonly film: Film,
  pub readonly beats: List<Beat>,
  // The first time that its top leaves the wall, and the first time that it hits the floor.
  pub readonly leaving: Leaving?,
  pub readonly landing: Landing?,
  // The wall's push on the top in each frame, until that landing.
  pub readonly wall_pushes: List<F64?>,
}
  claim (@landing is none) == every beat in @beats { beat.event is not :landed(_) }
  // The wall's chart has no figure for a moment with a jolt, and has one for every other.
  claim every frame, push in @wall_pushes { (push is none) == @film.at(frame).has_jolt }

fn flight(take film: Film) -> Flight {
  claim identical(result.film, old film)

  beats = story.beats(film)
  landing = first_landing(beats)
  end = landing?.frame else film.last_frame()
  wall_pushes = film.frames[..end + 1].map(wall_push)
  Flight { film, beats, leaving: first_leaving(beats), landing, wall_pushes }
}

fn first_leaving(beats: [Beat]) -> Leaving? {
  for beat in beats {
    if beat.event is :left_the_wall(leaving) { return leaving }
  }

  none
}

fn first_landing(beats: [Beat]) -> Landing? {
  for beat in beats {
    if beat.event is :landed(speed) { return Landing { frame: beat.frame, speed } }
  }

  none
}

// The forces to show at one moment. Those of a ladder that has come to rest are worked out from
// later steps, so the jolt that stopped it isn't in them.
pub fn Flight.diagram(self, frame: Size) -> Diagram {
  spec moment = @film.at(frame)
  spec is_over = any it in @beats { it.event == :stopped and it.frame <= frame }

  // A moment with a jolt shows no force from a surface, unless the ladder has come to rest.
  claim if moment.has_jolt and not is_over { result.posture == :jolted }
  claim if result.posture == :jolted { result.touches.is_empty() }
  claim if moment.has_jolt { result.posture != :moving }

  // No other moment hides anything, and the weight is always there.
  claim if not moment.has_jolt { result.posture != :jolted }
  claim result.posture == :jolted or identical(result, Diagram(moment.motion))
  claim if is_over and Diagram(moment.motion).posture != :moving { result.posture != :jolted }
  claim identical(result.weight, moment.motion.body.weight())

  // Whatever is shown is a push, with friction within its own surface's limit.
  claim every touch in result.touches { is_lawful(touch, moment.motion.room, moment.motion.side) }

  shot = @film.at(frame)
  plain = Diagram(shot.motion)
  has_come_to_rest =
    plain.posture != :moving and @beats.any(it => it.event == :stopped and it.frame <= frame)
  if shot.has_jolt and not has_come_to_rest { Diagram.jolted(shot.motion) } else { plain }
}

// At rest it's the push that the arrows show, since the simulation's own may be leftover strain.
fn wall_push(frame: Frame) -> F64? {
  if frame.has_jolt { return none }
  if not frame.motion.is_still() { return frame.steady_push }
  some(Diagram(frame.motion).touch(:top, :wall)?.reaction.push else 0.0)
}

// `scene` is how things stood when the ladders were let go.
pub type Fall { pub readonly scene: Scene, pub readonly flights: List<Flight> }
  claim @flights.size == @scene.ladders.size
  // Each ladder has its own film.
  claim every i, it in @flights { it.film.is_of(@scene.ladders[i], @scene.room) }

pub fn Fall.new(scene: Scene, kick: Strength?) -> Fall {
  claim identical(result.scene, scene)

  Fall { scene, flights: scene.ladders.map(ladder => flight(Film(ladder, scene.room, kick))) }
}

pub fn Fall.kicked_at(self, frame: Size, strength: Strength) -> Fall {
  claim identical(result.scene, @scene)

  Fall { scene: @scene, flights: @flights.map(it => flight(it.film.kicked_at(frame, strength))) }
}

pub fn Fall.with_kicks(scene: Scene, kicks: [Kick]) -> Fall {
  claim identical(result.scene, scene)

  flights = scene.ladders.map(ladder => flight(Film.with_kicks(ladder, scene.room, kicks)))
  Fall { scene, flights }
}

// The kicks, in order. Every ladder gets them all, so the first can speak for the rest.
pub fn Fall.kicks(self) -> List<Kick> {
  @flights[0].beats.filter_map(it => {
    if it.event is :kicked(strength) { Kick { frame: it.frame, strength } } else { none }
  })
}

pub fn Fall.last_frame(self) -> Size { @flights.map(it => it.film.last_frame()).max() else 0 }

pub fn Fall.has_leaner(self, frame: Size) -> Bool {
  @flights.any(it => story.is_leaning(it.film.at(frame).pose))
}

pub fn Fall.has_kick(self) -> Bool {
  @flights.any(it => it.beats.any(beat => beat.event is :kicked(_)))
}

// Whether every ladder just stood where it was let go.
pub fn Fall.is_standstill(self) -> Bool {
  @flights.all(it => it.beats.size == 1 and it.beats[0].event == :stood)
}
