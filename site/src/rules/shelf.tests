import ./board { Board }
import ./scene { Ladder, Lean, Room, Scene }

fn fall_from(lean: Lean, chalks: Set<scene.Rung> = Set()) -> Kept {
  var board = Board(Scene { room: Room { floor: 90 }, ladders: [Ladder { lean, chalks }] })
  board.let_go(false)
  Kept.of(:two_thirds, board) else panic("there's a fall")
}

fn shelf_of(leans: [Lean]) -> Shelf {
  var shelf = Shelf()
  for lean in leans { shelf.keep(fall_from(lean)) }

  shelf
}

fn leans_on(shelf: Shelf) -> List<(Number, Lean)> {
  shelf.numbers().map(number => (number, shelf.entries[number].fall.scene.ladders[0].lean))
}

test "each fall takes the lowest free number, and the others keep theirs" {
  var shelf = shelf_of([800, 700, 600, 500])
  for number in [3, 1] { _ = shelf.remove(number) }
  shelf.keep(fall_from(450))
  expect leans_on(shelf) == [(1, 450), (2, 700), (4, 500)]
}

test "a fall that's already kept is refused as that, even when the shelf is full" {
  var shelf = shelf_of([800, 700, 600, 500, 400, 300])
  (again, seventh) = (fall_from(700, chalks: Set.of([4])), fall_from(200))
  expect shelf.verdict(none) == :no_fall and shelf.verdict(seventh.causes()) == :full
  expect shelf.verdict(again.causes()) == :already_kept(2)

  before = copy shelf
  shelf.keep(each(again, seventh))
  expect shelf == before
}

test "a fall is drawn while it's ticked, unless it's the board's own" {
  var shelf = shelf_of([800, 700, 600])
  shelf.tick(1, false)
  expect shelf.drawn(none) == [2, 3] and shelf.drawn(fall_from(600).causes()) == [2]
  shelf.untick_all()
  expect shelf.drawn(none).is_empty() and shelf.numbers() == [1, 2, 3]
}

test "a fall that's put back has its number and its tick, and never takes another's place" {
  var shelf = shelf_of([800, 700, 600])
  shelf.tick(2, false)
  before = copy shelf
  entry = shelf.remove(2) else panic("it was kept")
  shelf.put_back(2, entry)
  expect shelf == before

  _ = shelf.remove(2)
  shelf.keep(fall_from(250))
  shelf.put_back(2, entry)
  expect leans_on(shelf) == [(1, 800), (2, 250), (3, 600)]
}
