// The falls that have been kept.
import ../rules/kept { Kept, causes_of }
import ../rules/shelf { Shelf }
import ./course
import ./session

pub var shelf = Shelf()

live own_causes = session.board.fall.map(fall => causes_of(fall))
pub live verdict = @shelf.verdict(@own_causes)

pub fn keep() {
  @shelf.keep(Kept.of(course.lesson, session.board) else return)
}
