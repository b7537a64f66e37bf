// One ladder, with its chalks and its cans.
import ../rules/pose { Point, Pose }
import ../rules/scene { Ladder, Rung, middle_rung, top_rung }
import ../rules/sketch { behind, coordinates, line }
import ./words

// How far a can hangs below its rung, in the drawing's units.
const can_drop = 380.0

pub view LadderDrawing(index: Size, ladder: Ladder, pose: Pose) {
  spots = List.filled_by(top_rung + 1, rung => sketch.spot(ladder.side, pose.at(Rung(rung))))
  rail = [spots[0], spots[middle_rung], spots[top_rung]]
  rungs = spots[1..top_rung].map(spot => line([spot, behind(spot)])).join("")

  <g class="ladder ladder-{index}">
    <path class="rail back" d={line(rail.map(behind))}/>
    <path class="rungs" d={rungs}/>
    for rung in ladder.cans {
      <Can spot={spots[rung]} rung={rung} ladder={ladder}/>
    }
    <path class="rail front" d={line(rail)}/>
    if ladder.is_hinged {
      <circle class="hinge" r="82" transform="translate({coordinates(spots[middle_rung])})"/>
    }
    for rung in ladder.chalks {
      <circle
        class="chalk"
        r="56"
        fill="hsl({words.hue(rung)} 95% 76%)"
        transform="translate({coordinates(spots[rung])})"
      />
    }
  </g>
}

// A can hangs straight down, until the floor tips it onto its side.
view Can(spot: Point, rung: Rung, ladder: Ladder) {
  hook = spot.mix(behind(spot), 0.5)
  tip = (-spot.y / can_drop).clamp(0.0, 1.0).acos().to_degrees() * -sketch.outward(ladder.side)
  size = (F64(ladder.can_mass) / 10.0).pow(0.22)

  <g
    class="can"
    transform="translate({coordinates(hook)}) rotate({tip.to_fixed(1)}) scale({size.to_fixed(2)})"
  >
    <path class="handle" d="M-112 170Q-100 0 0 0T112 170"/>
    <rect class="tin" x="-115" y="130" width="230" height="250" rx="22"/>
    <path
      fill="hsl({words.hue(rung)} 70% 58%)"
      d="M-115 150H115V235q-22 30-44 0t-40 0v55q-20 34-40 0v-60q-26-30-50 6t-56-6Z"
    />
    <rect class="rim" x="-126" y="122" width="252" height="34" rx="17"/>
  </g>
}
