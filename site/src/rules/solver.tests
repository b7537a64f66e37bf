// These give the solver a point of one kilogram, and a step of one second, so that a newton changes
// its speed by a meter a second.
import ./scene { Roughness }

fn axis(x: F64, y: F64, target: F64 = 0.0) -> Axis {
  Axis { gauge: Coordinates { x, y }, effect: Coordinates { x, y }, target }
}

// A surface that faces this way. The point has to leave it at `target`, or faster.
fn surface(x: F64, y: F64, roughness: Roughness, target: F64 = 0.0) -> Constraint {
  Constraint {
    outward: axis(x, y, target),
    along: axis(y, -x),
    reaction: Reaction.apart(roughness),
  }
}

fn solve_afresh(edit constraints: List<Constraint>, free: Coordinates) -> Coordinates? {
  var searches = Searches()
  solve(edit constraints, free, edit searches)
}

fn is_moving_at(velocity: Coordinates?, x: F64, y: F64) -> Bool {
  found = velocity else return false
  found.x.is_near(x, 1e-9) and found.y.is_near(y, 1e-9)
}

test "a floor stops a slow point, slows a fast one, and lets a rising one go" {
  (x, y, after_x, after_y) =
    each((4.0, -10.0, 0.0, 0.0), (7.0, -10.0, 2.0, 0.0), (7.0, 1.0, 7.0, 1.0))
  var floor: List<Constraint> = [surface(0.0, 1.0, 50)]
  expect is_moving_at(solve_afresh(edit floor, Coordinates { x, y }), after_x, after_y)
}

test "a corner stops a point that the floor's friction alone couldn't" {
  var corner: List<Constraint> = [surface(0.0, 1.0, 20), surface(1.0, 0.0, 0)]
  expect is_moving_at(solve_afresh(edit corner, Coordinates { x: -7.0, y: -10.0 }), 0.0, 0.0)
  expect corner[0].reaction.push.is_near(10.0, 1e-9) and corner[1].reaction.push >= 5.0 - 1e-9
}

test "there's no answer when no forces can obey every contact" {
  // It would have to leave both the floor and the ceiling.
  var vise: List<Constraint> = [surface(0.0, 1.0, 0, target: 1.0), surface(0.0, -1.0, each(0, 60))]
  expect solve_afresh(edit vise, Coordinates {}) is none
}

test "nor when the answers have stopped changing, but a joint still sinks" {
  // The two surfaces trade a thousandth of a newton in each round, which looks settled.
  var vise: List<Constraint> = [surface(0.0, 1.0, 0, target: 0.001), surface(0.0, -1.0, 0)]
  expect solve_afresh(edit vise, Coordinates {}) is none
}
