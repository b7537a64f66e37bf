import ./scene { Room }

fn chalked_board() -> Board {
  Board(Scene { room: Room {}, ladders: [Ladder { lean: 600, chalks: Set.of([8, 5]) }] })
}

test "going back and forth over a curve leaves one trace of it" {
  var once = chalked_board(), often = chalked_board()
  once.guide(0, 200)
  for lean in [400, 550, 200, 600, 300] { often.guide(0, lean) }
  expect often.traces(0, :guided, 0) == once.traces(0, :guided, 0)
  expect once.traces(0, :guided, 0).map(it => (it.rung, it.points.size)) == [(5, 41), (8, 41)]
  expect once.traces(0, :free, 100).all(it => it.points.is_empty())
}

test "a second fall replaces the first, and a fall's trace stops at the frame that's shown" {
  var once = chalked_board(), twice = chalked_board()
  twice.let_go(true)
  twice.let_go(false)
  once.let_go(false)
  expect twice.traces(0, :free, 9999) == once.traces(0, :free, 9999)
  expect once.traces(0, :free, 100).map(it => it.points.size) == [101, 101]
  expect once.traces(0, :guided, 100).all(it => it.points.is_empty())
}

test "moving a chalk keeps the fall, and any change to the apparatus rubs it out" {
  var board = chalked_board()
  board.let_go(false)
  var changed = copy board.scene
  changed.ladders[0].chalks.add(1)
  board.set_scene(changed)
  expect board.fall is not none

  match each(0..8) {
    0 => changed.room.right_wall = 1
    1 => changed.ladders[0].side = :right
    2 => changed.ladders[0].length = 300
    3 => changed.ladders[0].is_hinged = true
    4 => changed.ladders[0].bend = 50
    5 => changed.ladders[0].cans.add(3)
    6 => changed.ladders[0].can_mass = 30
    else => changed.ladders.push(Ladder {})
  }

  board.set_scene(changed)
  expect board.fall is none
}
