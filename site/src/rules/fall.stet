// A free run of every ladder in a scene, on one clock.
import ./film { Film }
import ./scene { Scene }
import ./story { Beat }

pub data Flight { film: Film, beats: List<Beat> }

fn flight(take film: Film) -> Flight {
  beats = story.beats(film)
  Flight { film, beats }
}

// The wall's steady push on the top in each frame, until the ladder lands.
pub fn Flight.wall_pushes(self) -> List<F64> {
  end = @beats.first_where(it => it.event is :landed(_))?.frame else @film.last_frame()
  @film.frames[..end + 1].map(it => it.steady_push)
}

// `scene` is how things stood when the ladders were let go.
pub type Fall { pub readonly scene: Scene, pub readonly flights: List<Flight> }
  claim @flights.size == @scene.ladders.size
  // Each ladder has its own film.
  claim every i, it in @flights { it.film.is_of(@scene.ladders[i], @scene.room) }

pub fn Fall.new(scene: Scene, is_kicked: Bool) -> Fall {
  claim identical(result.scene, scene)

  Fall { scene, flights: scene.ladders.map(ladder => flight(Film(ladder, scene.room, is_kicked))) }
}

pub fn Fall.kicked_at(self, frame: Size) -> Fall {
  claim identical(result.scene, @scene)

  Fall { scene: @scene, flights: @flights.map(it => flight(it.film.kicked_at(frame))) }
}

pub fn Fall.last_frame(self) -> Size { @flights.map(it => it.film.last_frame()).max() else 0 }

pub fn Fall.has_leaner(self, frame: Size) -> Bool {
  @flights.any(it => story.is_leaning(it.film.at(frame).pose))
}

pub fn Fall.has_kick(self) -> Bool {
  @flights.any(it => it.beats.any(beat => beat.event == :kicked))
}

// Whether every ladder just stood where it was let go.
pub fn Fall.is_standstill(self) -> Bool {
  @flights.all(it => it.beats.size == 1 and it.beats[0].event == :stood)
}
