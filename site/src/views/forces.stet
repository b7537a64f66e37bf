// Arrows for a ladder's weight, and for what each surface is doing to it.
import vectors { vec2 }
import ../rules/sketch { coordinates }
import ../state/display
import ../state/session
import ./arrows { Arrow, font_size, head_length, lay_out }

pub view Forces() {
  live all = lay_out(session.diagram, session.ladder.side, session.camera, display.lettering)

  <g class="forces" font-size={font_size * display.lettering}>
    if @all.first_where(arrow => arrow.kind == :weight) is some(arrow) {
      <ForceArrow arrow={arrow}/>
    }
    for touch in session.diagram.touches key "{touch.joint.name} {touch.face.name}" {
      <g data-face={touch.face.name}>
        for arrow in @all.filter(it => it.touch == touch) key arrow.kind.name {
          <ForceArrow arrow={arrow}/>
        }
      </g>
    }
  </g>
}

view ForceArrow(arrow: Arrow) {
  (tail, tip) = (arrow.tail, arrow.tip)
  heading = (tip - tail).normalize_or_zero()
  head = min(head_length, (tip - tail).length())
  barb = vec2(-heading.y, heading.x) * (head * 0.5)

  <g class={arrow.kind.class}>
    <path class="shaft" d={sketch.line([tail, tip])}/>
    <path d={sketch.line([tip - heading * head + barb, tip, tip - heading * head - barb])}/>
    <text transform="translate({coordinates(arrow.label_at)})">{arrow.label}</text>
  </g>
}
