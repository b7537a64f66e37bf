// Which lesson is open, and the board that each tab keeps across a reload.
import json { Json }
import storage
import widgets/toasts
import ../rules/lessons { Lesson, scene_of }
import ../rules/scene { Scene }
import ./display
import ./session

pub data Saved { lesson: Lesson = :first_kick, scene: Scene? = none }
pub Saved is Json

// This tab's board, and the one that was changed last in any tab. They're only read as the page
// opens, so that another tab can't move a ladder in mid-lesson.
live own = storage.slot("tab-board", Saved {}, area: :session)
live latest = storage.slot("board", Saved {})

fn opening() -> Saved { @own.found else @latest.value }

pub var lesson = opening().lesson

pub fn opening_scene() -> Scene { opening().scene else scene_of(opening().lesson) }

var has_opened = false

// A tab makes the board its own as soon as it opens, but that isn't a change.
task save {
  restart on @lesson, session.board.scene

  now = Saved { lesson: @lesson, scene: session.board.scene }
  @own.set(now)
  if @has_opened { @latest.set(now) }
  @has_opened = true
}

task suit_lesson {
  restart on @lesson

  display.set(:star, @lesson == :the_star)
  display.set(:forces, @lesson is :two_thirds | :on_the_edge | :the_arch)
}

// The lesson and the board at some moment.
pub type Snapshot { lesson: Lesson, scene: Scene }

pub fn snapshot() -> Snapshot { Snapshot { lesson: @lesson, scene: session.board.scene } }

fn Snapshot.has_own_work(self) -> Bool { @scene != scene_of(@lesson) }

fn restore(wanted: Snapshot) {
  @lesson = wanted.lesson
  session.put_up(wanted.scene)
}

pub fn open(next: Lesson) {
  before = snapshot()
  restore(Snapshot { lesson: next, scene: scene_of(next) })
  if before.has_own_work() {
    offer_undo("The board was cleared for “{next.title}”.", before)
  }
}

// Offers a way back from a change that has just been made. If going back loses anything that's been
// done since, that can be undone in turn.
pub action offer_undo(message: Text, before: Snapshot) {
  restart if running

  var notice = message, wanted = before
  loop {
    offered_at = snapshot()
    if not await toasts.show_with_button(notice, "Undo") { return }
    lost = snapshot()
    restore(wanted)
    if lost == offered_at or not lost.has_own_work() { return }
    (notice, wanted) = ("Your later changes were undone too.", lost)
  }
}
