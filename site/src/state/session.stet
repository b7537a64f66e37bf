// The board, and what the teacher is doing with it.
import ../rules/board { Board }
import ../rules/diagram { Diagram }
import ../rules/film { Frame, Kick, frames_per_second }
import ../rules/scene { Lean, Scene, Strength }
import ../rules/sketch { Camera }
import ./display
import ./keeping
import ./saves
import ./sound
import ./tour

const slow_pace = 0.25

pub var board = Board(saves.opening_scene())
pub live room = @board.scene.room
pub live ladders = @board.scene.ladders
pub live kick_strength = @board.scene.kick_strength

// The ladders are either held at their leans, or shown at some moment of the free run.
type Stance = held | paused | playing

var stance = Stance.held
pub live is_free = @stance != :held
pub live is_playing = @stance == :playing
pub var is_slow = false

// In frames of the free run. It stays put while the ladders are held, and so do their free traces.
var playhead = 0.0
pub live frame: Size = @playhead.to_int_clamped(0, @last_frame)
pub live last_frame: Size = @board.fall?.last_frame() else 0

live held_shots = @ladders.map(ladder => Frame.first(ladder, @room))

// Each ladder as it's to be drawn now.
pub live shots: List<Frame> = if @is_free and @board.fall is some(fall) {
  fall.flights.map(it => it.film.at(@frame))
} else {
  @held_shots
}

// The ladder that the panels are about.
pub var selected: Size = 0
pub live ladder = @ladders[@selected]

pub live diagram = if @is_free and @board.fall is some(fall) {
  fall.flights[@selected].diagram(@frame)
} else {
  Diagram(@held_shots[@selected].motion)
}

pub live camera = if display.shows(:star) { Camera.on_corner(@ladder.side) } else { Camera {} }

pub fn select(index: Size) {
  if index < @ladders.size { @selected = index }
}

// Takes a ladder in hand, and moves it through the ideal motion to this lean.
pub fn guide(index: Size, lean: Lean) {
  stand_up()
  if index < @ladders.size { set_lean(index, lean) }
}

// Unlike `stand_up` and `guide`, these two don't stop a tour, so the tour itself can use them.
pub fn hold() { @stance = :held }
pub fn set_lean(index: Size, lean: Lean) { @board.guide(index, lean) }

// The seconds between two animation frames. A hidden tab gets none, so a long gap is cut short.
pub fn elapsed(last_time: F64, now: F64) -> F64 { min(now - last_time, 100.0) / 1000.0 }

pub fn stand_up() {
  tour.stop()
  hold()
}

pub fn let_go() { drop(is_kicked: false) }

pub fn set_kick_strength(strength: Strength) { @board.set_kick_strength(strength) }

// A ladder that's still on its wall is kicked where it is. Otherwise they all start over.
pub fn kick() {
  if not (@is_free and (@board.fall?.has_leaner(@frame) else false)) {
    return drop(is_kicked: true)
  }

  @board.kick_again(@frame)
  @stance = :playing
}

fn drop(is_kicked: Bool = false) {
  @board.let_go(is_kicked)
  play_from_start()
}

pub fn replay(kicks: [Kick]) {
  @board.replay(kicks)
  play_from_start()
}

fn play_from_start() {
  tour.stop()
  sound.prepare()
  (@playhead, @stance) = (0.0, :playing)
}

pub fn wind_to(to: Size) {
  if @board.fall is none { return }
  tour.stop()
  (@playhead, @stance) = (F64(min(to, @last_frame)), :paused)
}

pub fn play_or_pause() {
  if @board.fall is none { return }
  was_playing = @is_playing
  wind_to(if @frame == @last_frame { 0 } else { @frame })
  if not was_playing { @stance = :playing }
}

pub fn toggle_slow() { @is_slow = not @is_slow }

task play {
  run while @is_playing

  var last_time = await Window.next_frame()
  while @frame < @last_frame {
    now = await Window.next_frame()
    pace = F64(frames_per_second) * (if @is_slow { slow_pace } else { 1.0 })
    heard = @frame
    @playhead = min(@playhead + elapsed(last_time, now) * pace, F64(@last_frame))
    clatter(heard, @frame)
    last_time = now
  }

  @stance = :paused
}

fn clatter(after: Size, up_to: Size) {
  fall = @board.fall else return
  for index, flight in fall.flights {
    hardest = flight.film.knocks(after, up_to).map(it => it.1.knock).max() else continue
    sound.knock(hardest, not @ladders[index].cans.is_empty())
  }
}

pub fn wipe() {
  stand_up()
  @board.wipe()
  keeping.untick_all()
}

// Changes the scene. If that rubs out the free run, the ladders are back in hand, unless they had
// just been let go. Those stay free, so that icing the floor under one makes it slip.
pub fn rearrange(scene: Scene) {
  stays_free = @is_free
    and @board.fall is some(fall)
    and (fall.is_standstill() or (@is_playing and not fall.has_kick()))
  if scene.ladders.size != @ladders.size { tour.stop() }
  @selected = min(@selected, scene.ladders.size - 1)
  @board.set_scene(scene)
  if @board.fall is not none { return }
  @stance = :held
  if stays_free { let_go() }
}

// Starts over with a clean board.
pub fn put_up(scene: Scene) {
  stand_up()
  (@selected, @board) = (0, Board(scene))
}
