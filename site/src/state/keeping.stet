// The falls that have been kept.
import widgets/toasts
import ../rules/kept { Kept, causes_of }
import ../rules/shelf { Number }
import ./course
import ./saves
import ./session

pub var shelf = saves.opening().shelf

live own_causes = session.board.fall.map(fall => causes_of(fall))
pub live verdict = @shelf.verdict(@own_causes)
pub live drawn = @shelf.drawn(@own_causes)

pub fn keep() {
  @shelf.keep(Kept.of(course.lesson, session.board) else return)
  remove.stop()
}

// Only the latest loss can be undone, so this offer and the board's each end the other.
pub action remove(number: Number) {
  restart if running

  entry = @shelf.remove(number) else return
  course.offer_undo.stop()
  if await toasts.show_with_button("Fall {number} was removed.", "Undo") {
    @shelf.put_back(number, entry)
  }
}

pub fn tick(number: Number, is_ticked: Bool) { @shelf.tick(number, is_ticked) }

pub fn untick_all() { @shelf.untick_all() }
