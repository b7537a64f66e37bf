// Arrows for a ladder's weight, and for what each surface is doing to it.
import vectors { vec2 }
import ../rules/diagram { Diagram }
import ../rules/pose { Point }
import ../rules/scene { Side }
import ../rules/sketch { coordinates, spot }
import ./words

// In meters of arrow. A knock is hundreds of times the weight, and is cut short.
const weight_length = 1.1
const longest = 1.6
const shortest = 0.02

pub view Forces(side: Side, diagram: Diagram) {
  <g class="forces">
    <Arrow
      kind="weight"
      side={side}
      from={diagram.center}
      way={vec2(0.0, -1.0)}
      newtons={diagram.weight}
      weight={diagram.weight}
    />
    for touch in diagram.touches key "{touch.joint.name} {touch.face.name}" {
      <g data-face={touch.face.name}>
        <Arrow
          kind="push"
          side={side}
          from={touch.point}
          way={touch.face.outward}
          newtons={touch.reaction.push}
          weight={diagram.weight}
        />
        <Arrow
          kind="friction"
          side={side}
          from={touch.point}
          way={touch.face.along}
          newtons={touch.reaction.sideways}
          weight={diagram.weight}
        />
      </g>
    }
  </g>
}

view Arrow(kind: Literal, side: Side, from: Point, way: Point, newtons: F64, weight: F64) {
  length = (newtons / weight * weight_length).clamp(-longest, longest)

  if length.abs() < shortest { return }

  (tail, tip) = (spot(side, from), spot(side, from + way * length))
  heading = (tip - tail).normalize_or_zero()
  head = min(110.0, (tip - tail).length())
  barb = vec2(-heading.y, heading.x) * (head * 0.5)

  <g class={kind}>
    <path class="shaft" d={sketch.line([tail, tip])}/>
    <path d={sketch.line([tip - heading * head + barb, tip, tip - heading * head - barb])}/>
    <text transform="translate({coordinates(label_spot(tip, heading, kind))})">
      {words.newtons(newtons.abs())}
    </text>
  </g>
}

// A label goes past the tip of its arrow. Friction's goes behind the surface, out of the push's
// way.
fn label_spot(tip: Point, heading: Point, kind: Str) -> Point {
  past = tip + heading.times(vec2(250.0, 120.0))
  if kind != "friction" { return past }
  if heading.y == 0.0 { return vec2(tip.x, 250.0) }
  past + vec2(if tip.x < 1000.0 { -270.0 } else { 270.0 }, 0.0)
}
