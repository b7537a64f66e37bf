// The tour that the Guide button gives: every ladder goes upright, then flat, and then back to
// where it was. changes.stet decides whether that's a change.
import ../rules/scene { Ladder, Lean, upright }
import ./session

// In tenths of a degree a second.
const speed = 420.0

pub live is_running = start.running

// The ladders as they were when the latest tour started.
pub var started_from: List<Ladder> = []

pub action start() {
  skip if running

  session.hold()
  @started_from = session.ladders
  homes = session.ladders.map(it => it.lean)
  await glide_to(homes.map(_ => Lean(upright)))
  await glide_to(homes.map(_ => Lean(0)))
  await glide_to(homes)
}

// The ladders stay at the leans that they had got to.
pub fn stop() { start.stop() }

fn glide_to(goals: List<Lean>) {
  var last_time = await Window.next_frame()
  while session.ladders.map(it => it.lean) != goals {
    now = await Window.next_frame()
    stride = (session.elapsed(last_time, now) * speed).to_int_clamped(1, upright)
    last_time = now
    for index, goal in goals {
      lean = session.ladders[index].lean
      session.set_lean(index, goal.clamp(lean - stride, lean + stride))
    }
  }
}
