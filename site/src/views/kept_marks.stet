// What the kept falls leave on the board.
import vectors { vec2 }
import ../rules/ideal
import ../rules/kept { Outcome }
import ../rules/pose { Point }
import ../rules/scene { Side }
import ../rules/shelf { Number }
import ../rules/sketch { coordinates, outward }
import ../state/display
import ../state/keeping
import ./marks { Reflections }
import ./rows

// The room that a number needs at the usual lettering, in the drawing's units.
const tag_width = 240.0
const tag_height = 190.0

// Each wall's marks are a group, so that the star can mirror those round its own corner.
pub view KeptMarks(star_side: Side?) {
  if keeping.drawn.is_empty() { return }

  for side in Side.all {
    <g id="marks-kept-{side.name}" class="wall-marks">
      for number in keeping.drawn {
        fall = keeping.shelf.entries.get(number)?.fall else continue
        for index, ladder in fall.scene.ladders key index {
          if ladder.side == side {
            <LadderMarks number={number} side={side} outcome={fall.outcomes[index]}/>
          }
        }
      }
    </g>
    if side == star_side { <Reflections marks="kept-{side.name}" side={side}/> }
  }
}

view LadderMarks(number: Number, side: Side, outcome: Outcome) {
  <g class="kept kept-{number}" class.still={outcome.stays_put}>
    for rung, path in outcome.paths key rung {
      <path class="trace" data-rung={rung} d={path}/>
    }
    if outcome.leaving is some(leaving) {
      at = sketch.spot(side, vec2(0.0, leaving.height))
      <path
        class="pointer"
        d="M0 0l-130 -65v130Z"
        transform="translate({coordinates(at)}) scale({outward(side)} 1)"
      />
    }
  </g>
}

data Tag { number: Number, name: Text, at: Point }

// A number is level with its mark, or with the top of a ladder that never left its wall. It moves
// out into the room until it's clear of the others.
fn tags() -> List<Tag> {
  (width, height) = (tag_width * display.lettering, tag_height * display.lettering)
  var placed = List<Tag>()
  for number in keeping.drawn {
    fall = keeping.shelf.entries[number].fall
    for index, ladder in fall.scene.ladders {
      level = fall.outcomes[index].leaving?.height else ideal.pose_at(ladder, ladder.lean).top.y
      step = vec2(width * outward(ladder.side), 0.0)
      var at = sketch.spot(ladder.side, vec2(0.0, level)) + step / 2.0
      while placed.any(
        it => (it.at.x - at.x).abs() < width - 1.0 and (it.at.y - at.y).abs() < height
      ) {
        at += step
      }

      placed.push(Tag { number, name: rows.name(number, fall, index), at })
    }
  }

  placed
}

pub view KeptNumbers() {
  for tag in tags() key tag.name {
    <text class="tag kept-{tag.number}" transform="translate({coordinates(tag.at)})">
      {tag.name}
    </text>
  }
}
