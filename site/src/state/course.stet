// Which lesson is open, and the way back from a change that loses her work.
import widgets/toasts
import ../rules/lessons { Lesson, scene_of }
import ../rules/scene { Scene }
import ../rules/shelf { Number }
import ./display
import ./keeping
import ./saves
import ./session

pub var lesson = saves.opening().lesson

task suit_lesson {
  restart on @lesson

  display.set(:star, @lesson == :the_star)
  display.set(:forces, @lesson is :two_thirds | :on_the_edge | :the_arch)
}

// The lesson and the board at some moment.
pub type Snapshot { lesson: Lesson, scene: Scene }

pub fn snapshot() -> Snapshot { Snapshot { lesson: @lesson, scene: session.board.scene } }

fn Snapshot.has_own_work(self) -> Bool { @scene != scene_of(@lesson) }

fn restore(wanted: Snapshot) {
  @lesson = wanted.lesson
  session.put_up(wanted.scene)
}

pub fn open(next: Lesson) {
  before = snapshot()
  restore(Snapshot { lesson: next, scene: scene_of(next) })
  keeping.untick_all()
  if before.has_own_work() {
    offer_undo("The board was cleared for “{next.title}”.", before)
  }
}

pub fn replay(number: Number) {
  fall = keeping.shelf.entries.get(number)?.fall else return
  before = snapshot()
  restore(Snapshot { lesson: fall.lesson, scene: fall.scene })
  session.replay(fall.kicks)
  if before.has_own_work() and before != snapshot() {
    offer_undo("The board was cleared for fall {number}.", before)
  }
}

// Offers a way back from a change that has just been made. If going back loses anything that's been
// done since, that can be undone in turn.
pub action offer_undo(message: Text, before: Snapshot) {
  restart if running

  keeping.remove.stop()
  var notice = message, wanted = before
  loop {
    offered_at = snapshot()
    if not await toasts.show_with_button(notice, "Undo") { return }
    lost = snapshot()
    restore(wanted)
    if lost == offered_at or not lost.has_own_work() { return }
    (notice, wanted) = ("Your later changes were undone too.", lost)
  }
}
