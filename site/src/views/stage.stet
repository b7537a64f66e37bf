// The blackboard.
import ../rules/sketch
import ../state/hand
import ../state/session
import ./ladder
import ./marks { Marks }
import ./room

pub view Stage() {
  <div class="frame">
    <svg
      viewBox="{sketch.left} {sketch.top} {sketch.width} {sketch.height}"
      role="img"
      aria-label="The blackboard"
      class.over-ladder={hand.hovered is some(:rung(_, _))}
      class.dragging={hand.is_dragging}
      on.pointerdown={hand.down(event)}
      on.pointermove={hand.move(event)}
      on.pointerup={hand.up(event)}
      on.pointercancel={hand.cancel(event)}
      on.pointerleave={hand.leave()}
    >
      <room.Surfaces room={session.room}/>
      for index, it in session.ladders key index { <Marks index={index} ladder={it}/> }
      for index, shot in session.shots key index {
        <ladder.Figure index={index} ladder={session.ladders[index]} pose={shot.pose}/>
      }
    </svg>
  </div>
}
