// The blackboard.
import ../rules/sketch
import ../state/session
import ./ladder
import ./room

pub view Stage() {
  <div class="frame">
    <svg
      viewBox="{sketch.left} {sketch.top} {sketch.width} {sketch.height}"
      role="img"
      aria-label="The blackboard"
    >
      <room.Surfaces room={session.room}/>
      for index, shot in session.shots key index {
        <ladder.Figure index={index} ladder={session.ladders[index]} pose={shot.pose}/>
      }
    </svg>
  </div>
}
