// The forces that keep a body still, given a guess at which props bear it. A prop is one contact's
// push with all of its friction, one way or the other. Any force that a surface can give is a mix
// of its two props.
import ./body { Coordinates }
import ./contact { Force, friction_limit }
import ./equations { eliminate }
import ./solver { Constraint, absurd_force }

// A body has four ways to move, so if any forces can hold it, then four props can.
const most_props = 4

// `force` is what it gives for each newton of push.
pub type Prop { contact: Size, force: Force }

// Every choice of that many props or fewer, among the contacts that are touching.
pub fn choices(constraints: [Constraint]) -> List<List<Prop>> {
  var found: List<List<Prop>> = [[]]
  for contact, constraint in constraints {
    if not constraint.is_touching() { continue }
    grip = friction_limit(constraint.reaction.roughness, 1.0)
    for sideways in [-grip, grip] {
      prop = Prop { contact, force: Force { push: 1.0, sideways } }
      found.append(found.filter(it => it.size < most_props).map(it => it + [prop]))
    }
  }

  found
}

// Each contact's force when these props come nearest to stopping the body, by least squares. There
// are none if a prop would have to pull.
pub fn forces_for(props: [Prop], constraints: [Constraint], free: Coordinates) -> List<Force>? {
  effects = props.map(it => constraints[it.contact].effect(it.force))
  equations = effects.map(it => effects.map(other => it.dot(other)) + [-it.dot(free)])
  var forces = List.filled(constraints.size, Force {})
  for i, push in try eliminate(equations) {
    if not (0.0 <= push < absurd_force) { return none }
    forces[props[i].contact] += props[i].force * push
  }

  forces
}
