import json
import vectors { vec2 }
import ./film { Film }
import ./lessons { scene_of }
import ./pose { Point, distance_to_segment }
import ./scene { Strength, Sweep }

const kick = Kick { frame: 7, strength: 100 }

fn fallen(scene: Scene, is_kicked: Bool = false) -> Board {
  var board = Board(scene)
  board.let_go(is_kicked)
  board
}

fn keep(board: Board) -> Kept { Kept.of(:first_kick, board) else panic("there's a fall") }

fn drawn_spots(path: Str) -> List<Point> {
  path[1..].split('L').list().map(pair => {
    [x, y] = pair.split(' ').list().filter_map(it => it.to_float()) else panic("{pair} is no spot")
    vec2(x, y)
  })
}

test "there's nothing to keep until there's a fall" {
  expect Kept.of(:first_kick, Board(scene_of(:first_kick))) is none
}

test "a fall is kept at the lean that it started from, with the chalks and curves of the moment" {
  var board = fallen(Scene { room: Room {}, ladders: [Ladder { lean: 750, chalks: Set.of([2]) }] })
  board.kick_again(120)
  board.guide(0, 500)
  var changed = copy board.scene
  changed.ladders[0].chalks = Set.of([10, 5])
  board.set_scene(changed)

  kept = keep(board)
  expect kept.kicks == [Kick { frame: 120, strength: 100 }]
  expect kept.outcomes[0].paths.keys() == [5, 10]
  expect kept.scene.ladders
    == [Ladder { lean: 750, sweep: Sweep { low: 500, high: 750 }, chalks: Set.of([5, 10]) }]
  expect kept.outcomes[0].paths[10].starts_with("M0 -3864L")
}

test "a fall is the same whatever its chalks, its curves and the settings that it doesn't use" {
  plain = Scene { room: Room {}, ladders: [Ladder {}] }
  other = Ladder { chalks: Set.of([3]), sweep: Sweep { low: 0, high: 9 }, bend: 80, can_mass: 30 }
  expect Causes(plain, [kick])
    == Causes(Scene { ..plain, ladders: [other], kick_strength: 5 }, [kick])
}

test "cans that are hung in any order fall as they do when they're hung from the foot upward" (
  ladder: Ladder,
  room: Room,
  strength: Strength,
) {
  set_time_limit(120s)
  upward = Ladder { ..ladder, cans: Set.of(ladder.cans.keys().sorted()) }
  expect Film(ladder, room, strength) == Film(upward, room, strength)
}

test "any other difference makes another fall" {
  ladder = Ladder { is_hinged: true, cans: Set.of([3]) }
  first = Scene { room: Room {}, ladders: [ladder] }
  var second = copy first, kicks: List<Kick> = [kick]
  match each(0..12) {
    0 => second.room.right_wall = 1
    1 => second.ladders[0].side = :right
    2 => second.ladders[0].length = 401
    3 => second.ladders[0].is_hinged = false
    4 => second.ladders[0].bend = 27
    5 => second.ladders[0].cans.add(4)
    6 => second.ladders[0].can_mass = 11
    7 => second.ladders[0].lean = 721
    8 => second.ladders.push(ladder)
    9 => kicks[0].frame = 8
    10 => kicks[0].strength = 99
    else => kicks = []
  }

  expect Causes(first, [kick]) != Causes(second, kicks)
}

test "each kept trace runs from end to end of its chalk's path, and stays within 2 mm of it" (
  scene: Scene,
  is_kicked: Bool,
) {
  set_time_limit(120s)
  board = fallen(scene, is_kicked)
  kept = keep(board)
  for index, flight in (board.fall else panic("there's a fall")).flights {
    ladder = scene.ladders[index]
    expect Set.of(kept.outcomes[index].paths.keys()) == ladder.chalks
    for rung, path in kept.outcomes[index].paths {
      drawn = drawn_spots(path)
      real = flight.film.frames.map(it => sketch.spot(ladder.side, it.pose.at(rung)))
      expect (drawn[0] - real[0]).length() < 1.0
      expect (drawn[drawn.size - 1] - real[real.size - 1]).length() < 1.0
      expect drawn.all(spot => real.any(it => (it - spot).length() < 1.0))

      // The path passes the frames in order, so the search for each goes on from the last.
      var at = 1
      for spot in real {
        while at < drawn.size and distance_to_segment(spot, drawn[at - 1], drawn[at]) > 2.0 {
          at += 1
        }

        expect at < drawn.size
      }
    }
  }
}

test "a kept fall that has been saved and read back replays as the very same fall" (
  scene: Scene,
  is_kicked: Bool,
  frame: u8?,
  strength: Strength,
) {
  set_time_limit(120s)
  var board = fallen(scene, is_kicked)
  board.set_kick_strength(strength)
  if frame is some(at) { board.kick_again(at) }
  fall = board.fall else panic("there's a fall")
  saved = json.decode<Kept>(json.encode(keep(board)))
  expect saved == keep(board) and saved.causes() == causes_of(fall)
  expect Fall.with_kicks(saved.scene, saved.kicks).flights == fall.flights
}
