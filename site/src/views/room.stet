// The walls and the floor, which look as rough or as icy as they are.
import vectors { vec2 }
import ../rules/pose { Point }
import ../rules/scene { Room, Surface, rough, room_width }
import ../rules/sketch { behind, line }
import ./words

const far = room_width * 1000.0
const ceiling = -5200.0

// A surface's front edge, and the way into it.
table Edge | from: Point    | to: Point          | inward: Point   | label_turn: Int {
  left     | vec2(0.0, 0.0) | vec2(0.0, ceiling) | vec2(-1.0, 0.0) | -90
  bottom   | vec2(0.0, 0.0) | vec2(far, 0.0)     | vec2(0.0, 1.0)  | 0
  right    | vec2(far, 0.0) | vec2(far, ceiling) | vec2(1.0, 0.0)  | 90
}

table edge_of(surface: Surface) -> Edge {
  :left_wall  => :left
  :floor      => :bottom
  :right_wall => :right
}

pub view Surfaces(room: Room, has_labels: Bool) {
  <defs>
    <pattern
      id="grit"
      width="230"
      height="170"
      patternUnits="userSpaceOnUse"
      patternTransform="rotate(17)"
    >
      <path class="grit" d="M20 30h6M120 18h2M190 70h8M70 95h3M150 135h5M25 145h2M105 62h1"/>
    </pattern>
    <pattern
      id="glints"
      width="900"
      height="700"
      patternUnits="userSpaceOnUse"
      patternTransform="rotate(-38)"
    >
      <path class="glint" d="M0 120H900M0 175H900M0 520H900"/>
    </pattern>
  </defs>
  for surface in Surface.all {
    <Slab surface={surface} roughness={room.roughness(surface)} has_label={has_labels}/>
  }
}

view Slab(surface: Surface, roughness: scene.Roughness, has_label: Bool) {
  edge = edge_of(surface)
  (from, to, inward) = (edge.from, edge.to, edge.inward)
  face = line([from, to, behind(to), behind(from)]) + "Z"
  cut = line([from, to, to + inward * 110.0, from + inward * 110.0]) + "Z"
  grittiness = min(F64(roughness) / F64(rough), 1.0).sqrt()
  label_at = from.mix(to, if surface == :floor { 0.8 } else { 0.2 }) + inward * 300.0

  <g class="slab {surface.name}">
    <g opacity={1.0 - grittiness}>
      <path class="ice" d={face}/>
      <path fill="url(#glints)" d={face}/>
      <path class="ice cut" d={cut}/>
    </g>
    <g opacity={grittiness}>
      <path class="stone" d={face}/>
      <path fill="url(#grit)" d={face}/>
      <path class="stone cut" d={cut}/>
    </g>
    <path class="edge" d={line([from, to])}/>
    if has_label {
      <text transform="translate({sketch.coordinates(label_at)}) rotate({edge.label_turn})">
        "{words.finish(roughness)} · μ = {words.friction(roughness)}"
      </text>
    }
  </g>
}
