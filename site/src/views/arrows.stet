// Where each force's arrow and label go, so that all of them are on the board and can be read.
import vectors { vec2 }
import ../rules/diagram { Diagram }
import ../rules/motion { Touch }
import ../rules/pose { Point }
import ../rules/scene { Side }
import ../rules/sketch { Camera, spot }
import ./words

// In meters of arrow. A force that's far more than the weight is cut short.
const weight_length = 1.1
const longest = 1.6
const shortest = 0.02

// In the drawing's units. An arrow's head and its stroke stay within `girth` of its shaft.
pub const head_length = 110.0
pub const font_size = 125.0
const girth = 70.0

pub table Kind | class: Literal {
  weight       | "weight"
  push         | "push"
  friction     | "friction"
}

pub data Arrow { kind: Kind, touch: Touch?, tail: Point, tip: Point, label: Text, label_at: Point }

// An upright rectangle.
data Patch { low: Point, high: Point }

fn Patch.grown(self, by_each: Point) -> Patch {
  Patch { low: @low - by_each, high: @high + by_each }
}

fn Patch.nearest(self, at: Point) -> Point { at.max(@low).min(@high) }

fn Patch.surrounds(self, at: Point) -> Bool { @low.x < at.x < @high.x and @low.y < at.y < @high.y }

// `lettering` is how many times its usual size the board's writing is.
pub fn lay_out(diagram: Diagram, side: Side, camera: Camera, lettering: F64) -> List<Arrow> {
  board = Patch {
    low: camera.spot_under(vec2(0.0, 0.0)),
    high: camera.spot_under(vec2(sketch.width, sketch.height)),
  }

  var arrows = loads(diagram).filter_map(load => arrow_for(load, diagram, side, board))
  var taken = arrows.map(footprint)
  for edit arrow in arrows {
    reach = label_reach(arrow.label, lettering)
    arrow.label_at =
      clear_spot(arrow.label_at, board.grown(-reach), taken.map(it => it.grown(reach)))
    taken.push(Patch { low: arrow.label_at - reach, high: arrow.label_at + reach })
  }

  arrows
}

// One force, measured from the ladder's own corner.
data Load { kind: Kind, touch: Touch?, from: Point, way: Point, newtons: F64 }

fn loads(diagram: Diagram) -> List<Load> {
  // A low ladder's weight is drawn from above it, and ends on the floor.
  from = vec2(diagram.center.x, max(diagram.center.y, weight_length))
  var found: List<Load> = [
    Load { kind: :weight, touch: none, from, way: vec2(0.0, -1.0), newtons: diagram.weight },
  ]
  for touch in diagram.touches {
    Touch { point, face, reaction, .. } = touch
    found.push(Load { kind: :push, touch, from: point, way: face.outward, newtons: reaction.push })
    found.push(Load {
      kind: :friction,
      touch,
      from: point,
      way: face.along,
      newtons: reaction.sideways,
    })
  }

  found
}

// An arrow that would leave the board is slid back onto it, so that it's still to scale.
fn arrow_for(load: Load, diagram: Diagram, side: Side, board: Patch) -> Arrow? {
  to_scale = load.newtons.abs() / diagram.weight * weight_length

  // The labels of a resting ladder have to add up, so it only loses those that would say 0 N.
  is_slight = if diagram.posture == :moving {
    to_scale < shortest
  } else {
    load.newtons.abs() < 0.5
  }

  if is_slight { return none }
  length = to_scale.clamp(shortest, longest) * load.newtons.sign()
  (from, to) = (spot(side, load.from), spot(side, load.from + load.way * length))
  tip = board.grown(-vec2(girth, girth)).nearest(to)
  Arrow {
    kind: load.kind,
    touch: load.touch,
    tail: from + (tip - to),
    tip,
    label: words.newtons(load.newtons.abs()),
    label_at: label_spot(tip, (to - from).normalize_or_zero(), load.kind),
  }
}

// A label belongs past the tip of its arrow. Friction's goes behind the surface, out of the push's
// way.
fn label_spot(tip: Point, heading: Point, kind: Kind) -> Point {
  past = tip + heading.times(vec2(250.0, 120.0))
  if kind != :friction { return past }
  if heading.y == 0.0 { return vec2(tip.x, 250.0) }
  past + vec2(if tip.x < 1000.0 { -270.0 } else { 270.0 }, 0.0)
}

fn footprint(arrow: Arrow) -> Patch {
  across = (arrow.tip - arrow.tail).normalize_or_zero().perpendicular().abs()
  Patch { low: arrow.tail.min(arrow.tip), high: arrow.tail.max(arrow.tip) }.grown(across * girth)
}

// Half of a label's width and height, with room for a wide typeface.
fn label_reach(label: Str, lettering: F64) -> Point {
  vec2(0.35 * F64(label.size), 0.75) * (font_size * lettering)
}

// The nearest spot that's within bounds and in none of the patches. If the wanted one won't do,
// that's always on some patch's edge.
fn clear_spot(wanted: Point, bounds: Patch, patches: [Patch]) -> Point {
  marks = [wanted] + patches.flat_map(patch => [patch.low, patch.high])
  marks
      .flat_map(column => marks.map(row => bounds.nearest(vec2(column.x, row.y))))
      .min_by(at => (patches.count(patch => patch.surrounds(at)), (at - wanted).length_squared()))
    else panic("the wanted spot is always tried")
}
