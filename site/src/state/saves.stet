// The board that each tab keeps across a reload.
import json { Json }
import storage
import ../rules/lessons { Lesson, scene_of }
import ../rules/scene { Scene }
import ../rules/shelf { Shelf }

pub data Saved { lesson: Lesson = :first_kick, scene: Scene? = none, shelf: Shelf = Shelf() }
pub Saved is Json { is_saved = true }

// This tab's board, and the one that was changed last in any tab. They're only read as the page
// opens, so that another tab can't move a ladder in mid-lesson.
live own = storage.slot("tab-board", Saved {}, area: :session)
live latest = storage.slot("board", Saved {})

pub fn opening() -> Saved { @own.found else @latest.value }

pub fn opening_scene() -> Scene { opening().scene else scene_of(opening().lesson) }

var has_opened = false

// A tab makes the board its own as soon as it opens, but that isn't a change.
pub fn write(now: Saved) {
  @own.set(now)
  if @has_opened { @latest.set(now) }
  @has_opened = true
}
