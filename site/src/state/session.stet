// The board, and what the teacher is doing with it.
import ../rules/board { Board }
import ../rules/film { Frame }
import ../rules/scene { Ladder, Lean, Room, Scene, upright }

// In tenths of a degree a second.
const tour_speed = 420.0

pub var board = Board(Scene {
  room: Room { floor: 20 },
  ladders: [Ladder { chalks: Set.of([2, 5, 8]), cans: Set.of([7]) }],
})

pub live room = @board.scene.room
pub live ladders = @board.scene.ladders

// Each ladder as it's to be drawn now.
pub live shots = @ladders.map(ladder => Frame.first(ladder, @room))

// The ladder that the panels are about.
pub var selected: Size = 0
pub live ladder = @ladders[@selected]

pub fn select(index: Size) {
  if index < @ladders.size { @selected = index }
}

// Takes a ladder in hand, and moves it through the ideal motion to this lean.
pub fn guide(index: Size, lean: Lean) {
  tour.stop()
  if index < @ladders.size { @board.guide(index, lean) }
}

// Guides every ladder upright, then flat, and then back to where it was.
pub action tour() {
  skip if running

  homes = @ladders.map(it => it.lean)
  await glide_to(homes.map(_ => Lean(upright)))
  await glide_to(homes.map(_ => Lean(0)))
  await glide_to(homes)
}

fn glide_to(goals: List<Lean>) {
  var last_time = await Window.next_frame()
  while @ladders.map(it => it.lean) != goals {
    now = await Window.next_frame()
    stride = (elapsed(last_time, now) * tour_speed).to_int_clamped(1, upright)
    last_time = now
    for index, goal in goals {
      lean = @ladders[index].lean
      @board.guide(index, goal.clamp(lean - stride, lean + stride))
    }
  }
}

// The seconds between two animation frames. A hidden tab gets none, so a long gap is cut short.
fn elapsed(last_time: F64, now: F64) -> F64 { min(now - last_time, 100.0) / 1000.0 }

pub fn wipe() {
  tour.stop()
  @board.wipe()
}
