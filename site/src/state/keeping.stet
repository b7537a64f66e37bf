// The falls that have been kept.
import ../rules/kept { Kept, causes_of }
import ../rules/shelf { Number }
import ./course
import ./saves
import ./session

pub var shelf = saves.opening().shelf

live own_causes = session.board.fall.map(fall => causes_of(fall))
pub live verdict = @shelf.verdict(@own_causes)
pub live drawn = @shelf.drawn(@own_causes)

pub fn keep() {
  @shelf.keep(Kept.of(course.lesson, session.board) else return)
}

pub fn tick(number: Number, is_ticked: Bool) { @shelf.tick(number, is_ticked) }

pub fn untick_all() { @shelf.untick_all() }
