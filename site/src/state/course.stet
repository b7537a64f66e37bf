// Which lesson is open, and the board that's kept across a reload.
import json { Json }
import storage
import widgets/toasts
import ../rules/lessons { Lesson, scene_of }
import ../rules/scene { Scene }
import ./display
import ./session

pub data Saved { lesson: Lesson = :first_kick, scene: Scene? = none }
pub Saved is Json

// This is only read as the page opens, so that another tab can't move a ladder in mid-lesson.
live saved = storage.slot("board", Saved {})

pub var lesson = @saved.value.lesson

pub fn opening_scene() -> Scene { @saved.value.scene else scene_of(@saved.value.lesson) }

task save {
  restart on @lesson, session.board.scene

  @saved.set(Saved { lesson: @lesson, scene: session.board.scene })
}

task suit_lesson {
  restart on @lesson

  display.set(:star, @lesson == :the_star)
  display.set(:forces, @lesson is :two_thirds | :on_the_edge | :the_arch)
}

pub fn open(next: Lesson) {
  if session.board.scene != scene_of(@lesson) {
    offer_undo("The board was cleared for “{next.title}”.")
  }

  @lesson = next
  session.put_up(scene_of(next))
}

// Offers a way back to the board as it is now.
pub action offer_undo(message: Text) {
  restart if running

  (earlier, scene) = (@lesson, copy session.board.scene)
  if not await toasts.show_with_button(message, "Undo") { return }
  @lesson = earlier
  session.put_up(scene)
}
