// The blackboard.
import ../rules/sketch
import ../state/hand
import ../state/session
import ./ladder
import ./marks { Marks }
import ./room

pub view Stage() {
  <div class="frame">
    <svg
      viewBox="{sketch.left} {sketch.top} {sketch.width} {sketch.height}"
      role="img"
      aria-label="The blackboard"
      class.over-ladder={hand.hovered is some(:rung(_, _))}
      class.over-surface={hand.hovered is some(:surface(_))}
      class.dragging={hand.is_dragging}
      on.pointerdown={hand.down(event)}
      on.pointermove={hand.move(event)}
      on.pointerup={hand.up(event)}
      on.pointercancel={hand.cancel(event)}
      on.pointerleave={hand.leave()}
    >
      <room.Surfaces room={session.room}/>
      for index, it in session.ladders key index { <Marks index={index} ladder={it}/> }
      for index, shot in session.shots key index {
        <ladder.Figure index={index} ladder={session.ladders[index]} pose={shot.pose}/>
      }
      <Pointed/>
    </svg>
  </div>
}

// A ring round the rung that a tap would change.
view Pointed() {
  some(:rung(index, rung)) = hand.hovered else return
  shot = session.shots.get(index) else return
  spot = sketch.spot(session.ladders[index].side, shot.pose.at(rung))

  <circle class="pointed" r="115" transform="translate({sketch.coordinates(spot)})"/>
}
