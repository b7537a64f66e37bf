// From meters to the drawing, whose unit is a millimeter and whose y runs down from the floor.
import vectors { vec2 }
import ./pose { Point, distance_to_segment }
import ./scene { Side, room_width }

// The part of the drawing that the board shows.
pub const left = -500.0
pub const top = -4900.0
pub const width = 9000.0
pub const height = 5400.0

// The physics is flat. To give a ladder its second rail and a wall its face, the back of the room
// is drawn as a smaller copy of the front.
const vanishing_point = vec2(4000.0, -3600.0)
const depth = 0.07

pub fn behind(spot: Point) -> Point { spot.mix(vanishing_point, depth) }

// Where a point that's measured from this side's corner is drawn.
pub fn spot(side: Side, point: Point) -> Point { vec2(across(side, point.x), -point.y) * 1000.0 }

// The reverse of `spot`.
pub fn measure(side: Side, at: Point) -> Point { vec2(across(side, at.x / 1000.0), -at.y / 1000.0) }

fn across(side: Side, x: F64) -> F64 {
  if side == :left { x } else { room_width - x }
}

// 1 if away from this side's wall is to the right, and -1 if it's to the left.
pub fn outward(side: Side) -> F64 {
  if side == :left { 1.0 } else { -1.0 }
}

// How the room is placed on the board.
pub data Camera { shift: Point = vec2(0.0, 0.0), scale: F64 = 1.0 }

// Stands back until this side's corner is in the middle, with room for a star round it.
pub fn Camera.on_corner(side: Side) -> Camera {
  scale = 0.56
  middle = vec2(left + width / 2.0, top + height / 2.0)
  Camera { shift: middle - spot(side, vec2(0.0, 0.0)) * scale, scale }
}

// The spot of the room that's seen this far across and down the board.
pub fn Camera.spot_under(self, offset: Point) -> Point {
  (vec2(left, top) + offset - @shift) / @scale
}

pub fn coordinates(at: Point) -> Text {
  "{at.x.round().to_int_clamped()} {at.y.round().to_int_clamped()}"
}

// An SVG path through these spots.
pub fn line(spots: [Point]) -> Text {
  var path = ""
  for at in spots {
    path.add(if path.is_empty() { "M" } else { "L" })
    path.add(coordinates(at))
  }

  path
}

pub fn curve(side: Side, points: [Point]) -> Text { line(points.map(point => spot(side, point))) }

// A thinned line strays no more than this many meters, which is a fraction of a pixel.
const thinning = 0.001

// The points that a line's shape needs, with both of its ends. A stretch is split at the point
// that's farthest from its chord, until none is far.
pub fn thinned(points: [Point]) -> List<Point> {
  if points.size <= 2 { return points }
  var needed: List<Point> = [points[0]], from = 0, ends: List<Int> = [points.size - 1]
  while ends.pop() is some(to) {
    var farthest = to, most = thinning
    for i in from + 1..to {
      distance = distance_to_segment(points[i], points[from], points[to])
      if distance > most { (farthest, most) = (i, distance) }
    }

    if farthest == to {
      needed.push(points[to])
      from = to
    } else {
      ends.extend([to, farthest])
    }
  }

  needed
}

expect curve(:left, [vec2(1.0, 0.0), vec2(0.0, 2.5)]) == "M1000 0L0 -2500"
expect curve(:right, [vec2(1.0, 0.0), vec2(0.0, 2.5)]) == "M7000 0L8000 -2500"
expect measure(:right, spot(:right, vec2(1.5, 2.0))) == vec2(1.5, 2.0)
