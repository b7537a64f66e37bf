// The blackboard.
import ../rules/sketch
import ../state/display
import ../state/hand
import ../state/session
import ./effects { Effects }
import ./forces { Forces }
import ./kept_marks { KeptMarks, KeptNumbers }
import ./ladder { LadderDrawing }
import ./marks { Equation, Marks, Reflections }
import ./room

pub view Stage() {
  <div id="board" class="frame">
    <svg
      class="blackboard"
      viewBox="{sketch.left} {sketch.top} {sketch.width} {sketch.height}"
      style.--lettering={display.lettering}
      role="img"
      aria-label="The blackboard"
      class.over-ladder={hand.hovered is some(:rung(_, _))}
      class.over-surface={hand.hovered is some(:surface(_))}
      class.dragging={hand.is_dragging}
      on.pointerdown={hand.down(event)}
      on.pointermove={hand.move(event)}
      on.pointerup={hand.up(event)}
      on.pointercancel={hand.cancel(event)}
      on.pointerleave={hand.leave()}
    >
      <g
        class="camera"
        style.transform="translate({session.camera.shift.x}px, {session.camera.shift.y}px) scale({session.camera.scale})"
      >
        <Scenery/>
      </g>
    </svg>
  </div>
}

view Scenery() {
  <room.Surfaces room={session.room} has_labels={not display.shows(:star)}/>
  <KeptMarks star_side={if display.shows(:star) { session.ladder.side } else { none }}/>
  for index, it in session.ladders key index {
    <Marks index={index} ladder={it}/>
    if display.shows(:star) and it.side == session.ladder.side {
      <Reflections marks="{index}" side={it.side}/>
    }
  }
  if display.shows(:guided) { <Equation ladder={session.ladder}/> }
  for index, shot in session.shots key index {
    <LadderDrawing index={index} ladder={session.ladders[index]} pose={shot.pose}/>
    if session.is_free {
      <Effects index={index} side={session.ladders[index].side}/>
    }
  }
  <KeptNumbers/>
  if display.shows(:forces) { <Forces/> }
  <Pointed/>
}

// A ring round the rung that a tap would change.
view Pointed() {
  some(:rung(index, rung)) = hand.hovered else return
  shot = session.shots.get(index) else return
  spot = sketch.spot(session.ladders[index].side, shot.pose.at(rung))

  <circle class="pointed" r="115" transform="translate({sketch.coordinates(spot)})"/>
}
