// Where boards are saved. changes.stet decides when.
import json { Json }
import storage
import ../rules/lessons { Lesson, scene_of }
import ../rules/scene { Scene }
import ../rules/shelf { Shelf }

pub data Saved { lesson: Lesson = :first_kick, scene: Scene? = none, shelf: Shelf = Shelf() }
pub Saved is Json { is_saved = true }

// This tab's board, and the one that was changed last in any tab. They're only read as the page
// opens, so that another tab can't move a ladder in mid-lesson.
live own = storage.slot("tab-board", Saved {}, area: :session)
live latest = storage.slot("board", Saved {}, on.outside_change: @is_overtaken = true)

// Whether another tab has made a change since this one last saved its own board.
pub var is_overtaken = false

pub fn opening() -> Saved { @own.found else @latest.value }

pub fn opening_scene() -> Scene { opening().scene else scene_of(opening().lesson) }

// Saves the board that this tab gets back after a reload.
pub fn save_own(board: Saved) {
  @own.set(board)
  @is_overtaken = false
}

// Saves the board that a new tab opens on.
pub fn pass_on(board: Saved) { @latest.set(board) }
