// The board that each tab keeps across a reload.
import json { Json }
import storage
import ../rules/lessons { Lesson, scene_of }
import ../rules/scene { Scene }
import ../rules/shelf { Shelf }

pub data Saved { lesson: Lesson = :first_kick, scene: Scene? = none, shelf: Shelf = Shelf() }
pub Saved is Json { is_saved = true }

// This tab's board, and the one that was changed last in any tab. They're only read as the page
// opens, so that another tab can't move a ladder in mid-lesson.
live own = storage.slot("tab-board", Saved {}, area: :session)
live latest = storage.slot("board", Saved {}, on.outside_change: @is_in_passing = false)

pub fn opening() -> Saved { @own.found else @latest.value }

pub fn opening_scene() -> Scene { opening().scene else scene_of(opening().lesson) }

var last_settled: Saved? = none

// Whether this tab's board is on its way back to that one, and has moved since any other changed.
var is_in_passing = false

// `settled` is the board that `now` will come back to by itself, and only a difference in that is a
// change. A tab makes the board its own as soon as it opens, but that isn't one.
pub fn write(now: Saved, settled: Saved) {
  @own.set(now)
  if @last_settled is some(before) and before != settled { @latest.set(settled) }
  @is_in_passing = now != settled
  @last_settled = settled
}

// A reload or a closed tab stops a Guide at the lean that it had got to.
task settle_on_leaving {
  loop {
    await Window.wait_for(["pagehide"])
    if @is_in_passing { write(@own.value, @own.value) }
  }
}
