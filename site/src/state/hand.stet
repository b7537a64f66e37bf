// The pointer on the board. A press that travels is a drag, and one that doesn't is a tap.
import vectors { vec2 }
import ../rules/aim { Target }
import ../rules/ideal
import ../rules/pose { Point }
import ../rules/sketch
import ./session
import ./workshop

// In the screen's pixels.
const tap_slack = 6.0
const reach = 22.0

data Press {
  pointer: Int,
  target: Target,
  pixel: Point,
  // From the pointer to the rung that it took hold of, so that the ladder doesn't jump.
  offset: Point,
  is_drag: Bool = false,
}

var press: Press? = none
pub var hovered: Target? = none
pub live is_dragging = @press?.is_drag else false

fn units_per_pixel(event: PointerEvent) -> F64 { sketch.width / event.width }

fn spot_of(event: PointerEvent) -> Point {
  session.camera.spot_under(vec2(event.x, event.y) * units_per_pixel(event))
}

fn target_of(event: PointerEvent) -> Target? {
  ladders =
    List.filled_by(session.shots.size, i => (session.ladders[i].side, session.shots[i].pose))
  aim.target_at(
    spot_of(event),
    ladders,
    session.selected,
    max(260.0, reach * units_per_pixel(event) / session.camera.scale),
  )
}

pub fn down(event: PointerEvent) {
  // A second finger is ignored. The same pointer coming down again means that its release was lost.
  if event.button != 0 or (@press is some(held) and held.pointer != event.id) { return }
  @press = none
  target = target_of(event) else return
  var offset = vec2(0.0, 0.0)
  if target is :rung(index, rung) {
    session.select(index)
    offset = sketch.spot(session.ladder.side, session.shots[index].pose.at(rung)) - spot_of(event)
  }

  @press = Press { pointer: event.id, target, pixel: vec2(event.x, event.y), offset }
}

pub fn move(event: PointerEvent) {
  held = @press else {
    @hovered = if event.touch { none } else { target_of(event) }
    return
  }

  if event.id != held.pointer { return }
  if not held.is_drag and (vec2(event.x, event.y) - held.pixel).length() < tap_slack { return }

  // If a key has let the ladder go in the middle of a drag, the hand doesn't snatch it back.
  if held.is_drag and session.is_free { return }
  @press = Press { ..held, is_drag: true }
  @hovered = none
  if held.target is :rung(index, rung) and session.ladders.get(index) is some(ladder) {
    pull = sketch.measure(ladder.side, spot_of(event) + held.offset)
    session.guide(index, ideal.nearest_lean(ladder, rung, pull))
  }
}

pub fn up(event: PointerEvent) {
  held = @press else return
  if event.id != held.pointer { return }
  @press = none
  if held.is_drag { return }
  match held.target {
    :rung(index, rung) => workshop.toggle_fitting(index, rung, workshop.tool)
    :surface(surface) => workshop.flip_finish(surface)
  }
}

pub fn cancel(event: PointerEvent) {
  if @press?.pointer == event.id { @press = none }
}

pub fn leave() { @hovered = none }
