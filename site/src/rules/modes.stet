// The exact forces, given a guess at what each contact is doing. The solver tries every guess when
// a ladder is so nearly wedged that its usual way doesn't settle.
import ./body { Coordinates }
import ./contact { Force, friction_limit }
import ./solver { Axis, Constraint }

type Mode = apart | slipping_back | slipping_on | holding

pub fn guess_count(constraints: [Constraint]) -> Int { Mode.all.size.pow(constraints.size) }

// The guess that the contacts which are marked true hold, and that the others are apart.
pub fn guess_holding(holds: [Bool]) -> Int {
  var guess = 0
  for is_held in holds.reversed() {
    guess = guess * Mode.all.size + Int(if is_held { Mode.holding } else { Mode.apart })
  }

  guess
}

// A guess is a number with one digit for each contact. It has no forces if they aren't unique.
pub fn forces_for(guess: Int, constraints: [Constraint], free: Coordinates) -> List<Force>? {
  var equations = List<List<F64>>()
  for i, constraint in constraints {
    mode = Mode.all[guess / Mode.all.size.pow(i) % Mode.all.size]
    grip = friction_limit(constraint.reaction.roughness, 1.0)
    equations.push(match mode {
      :apart => balance(constraints.size, i, 1.0, 0.0)
      else => on_target(constraint.outward, constraints, free)
    })

    equations.push(match mode {
      :apart => balance(constraints.size, i, 0.0, 1.0)
      :slipping_back => balance(constraints.size, i, -grip, 1.0)
      :slipping_on => balance(constraints.size, i, grip, 1.0)
      :holding => on_target(constraint.along, constraints, free)
    })
  }

  answer = try eliminate(equations)
  List.filled_by(constraints.size, i => Force { push: answer[2 * i], sideways: answer[2 * i + 1] })
}

// An equation has a factor for each contact's push and sideways force, and then their total.
// This one says that a joint moves at its target speed.
fn on_target(axis: Axis, constraints: [Constraint], free: Coordinates) -> List<F64> {
  var equation = List<F64>()
  for other in constraints {
    equation.extend([axis.gauge.dot(other.outward.effect), axis.gauge.dot(other.along.effect)])
  }

  equation + [-axis.excess(free)]
}

// This one says that a mix of one contact's two forces comes to nothing.
fn balance(count: Size, contact: Size, push: F64, sideways: F64) -> List<F64> {
  var equation = List.filled(2 * count + 1, 0.0)
  equation[2 * contact] = push
  equation[2 * contact + 1] = sideways
  equation
}

// Gauss and Jordan's elimination.
pub fn eliminate(take rows: List<List<F64>>) -> List<F64>? {
  count = rows.size
  for column in 0..count {
    for row in column + 1..count {
      if rows[row][column].abs() > rows[column][column].abs() { rows.swap(row, column) }
    }

    pivot = copy rows[column]
    if pivot[column].abs() < 1e-18 { return none }
    for row in 0..count {
      if row == column { continue }
      factor = rows[row][column] / pivot[column]
      for i in column..=count { rows[row][i] -= factor * pivot[i] }
    }
  }

  List.filled_by(count, i => rows[i][count] / rows[i][i])
}

expect eliminate([[0.0, 2.0, 6.0], [4.0, 1.0, 11.0]]) == some([2.0, 3.0])
expect eliminate([[1.0, 2.0, 6.0], [2.0, 4.0, 11.0]]) is none
expect guess_holding([true, false, true, false]) == 3 + 3 * 16
