// The exact forces, given a guess at what each contact is doing. The solver has two uses for them.
// It tries every guess when relaxing doesn't settle, as for a ladder that's nearly wedged. And to
// keep a resting ladder standing, it tries the one guess that every joint which is touching holds.
import ./body { Coordinates }
import ./contact { Force, friction_limit }
import ./equations { eliminate }
import ./solver { Axis, Constraint }

type Mode = apart | slipping_back | slipping_on | holding

pub fn guess_count(constraints: [Constraint]) -> Int { Mode.all.size.pow(constraints.size) }

// The guess that the contacts which are marked true hold, and that the others are apart.
pub fn guess_holding(holds: [Bool]) -> Int {
  var guess = 0
  for is_held in holds.reversed() {
    guess = guess * Mode.all.size + Int(if is_held { Mode.holding } else { Mode.apart })
  }

  guess
}

// A guess is a number with one digit for each contact. It has no forces if they aren't unique.
pub fn forces_for(guess: Int, constraints: [Constraint], free: Coordinates) -> List<Force>? {
  var equations = List<List<F64>>()
  for i, constraint in constraints {
    mode = Mode.all[guess / Mode.all.size.pow(i) % Mode.all.size]
    grip = friction_limit(constraint.reaction.roughness, 1.0)
    equations.push(match mode {
      :apart => balance(constraints.size, i, 1.0, 0.0)
      else => on_target(constraint.outward, constraints, free)
    })

    equations.push(match mode {
      :apart => balance(constraints.size, i, 0.0, 1.0)
      :slipping_back => balance(constraints.size, i, -grip, 1.0)
      :slipping_on => balance(constraints.size, i, grip, 1.0)
      :holding => on_target(constraint.along, constraints, free)
    })
  }

  answer = try eliminate(equations)
  List.filled_by(constraints.size, i => Force { push: answer[2 * i], sideways: answer[2 * i + 1] })
}

// An equation has a factor for each contact's push and sideways force, and then their total.
// This one says that a joint moves at its target speed.
fn on_target(axis: Axis, constraints: [Constraint], free: Coordinates) -> List<F64> {
  var equation = List<F64>()
  for other in constraints {
    equation.extend([axis.gauge.dot(other.outward.effect), axis.gauge.dot(other.along.effect)])
  }

  equation + [-axis.excess(free)]
}

// This one says that a mix of one contact's two forces comes to nothing.
fn balance(count: Size, contact: Size, push: F64, sideways: F64) -> List<F64> {
  var equation = List.filled(2 * count + 1, 0.0)
  equation[2 * contact] = push
  equation[2 * contact + 1] = sideways
  equation
}

expect guess_holding([true, false, true, false]) == 3 + 3 * 16
