// The chalk that one ladder has left on the board.
import vectors { vec2 }
import ../rules/board { Run }
import ../rules/ideal
import ../rules/pose { Pose }
import ../rules/scene { Ladder, Side }
import ../rules/sketch { curve }
import ../state/display
import ../state/session
import ./words

// A guided ladder leaves a faint copy every two and a half degrees.
const leans_between_copies = 25

// A free one leaves a copy whenever a joint has gone this far since the last.
const meters_between_copies = 0.17

pub view Marks(index: Size, ladder: Ladder) {
  <g id="marks-{index}">
    if display.shows(:guided) { <GuidedMarks index={index} ladder={ladder}/> }
    if display.shows(:free) { <FreeMarks index={index} side={ladder.side}/> }
  </g>
}

// The group of marks that has this name, mirrored in the wall and in the floor.
pub view Reflections(marks: Str, side: Side) {
  corner = sketch.spot(side, vec2(0.0, 0.0)).x

  for (across, down) in [(-1, 1), (1, -1), (-1, -1)] key (across, down) {
    <use
      href="#marks-{marks}"
      transform="translate({corner}) scale({across} {down}) translate({-corner})"
    />
  }
}

view GuidedMarks(index: Size, ladder: Ladder) {
  <g class="guided">
    if display.shows(:copies) {
      <Copies side={ladder.side} poses={guided_copies(ladder)}/>
    }
    if not ladder.is_hinged and ladder.sweep is some(sweep) {
      edge = ideal.samples(sweep).map(lean => ideal.astroid_at(ladder, lean))
      <path class="astroid" d={curve(ladder.side, edge)}/>
    }
    <Traces index={index} side={ladder.side} run={:guided} frame={0}/>
  </g>
}

// The astroid's equation is written along it, once enough of it has been drawn.
pub view Equation(ladder: Ladder) {
  if ladder.is_hinged or not (ladder.has_swept(300) and ladder.has_swept(450)) { return }

  at = sketch.spot(ladder.side, ideal.astroid_at(ladder, 380) + vec2(0.27, 0.33))

  <text
    class="equation"
    transform="translate({sketch.coordinates(at)}) rotate({38.0 * sketch.outward(ladder.side)})"
  >
    for term in ["x", " + y", " = L"] {
      <tspan dy={if term == "x" { 0 } else { 60 }}>
        {term}
      </tspan>
      <tspan class="power" dy="-60">"2/3"</tspan>
    }
  </text>
}

view FreeMarks(index: Size, side: Side) {
  <g class="free">
    if display.shows(:copies) {
      <Copies side={side} poses={free_copies(session.board.poses(index, :free, session.frame))}/>
    }
    if leaving_pose(index) is some(pose) { <LeavingMark side={side} pose={pose}/> }
    <Traces index={index} side={side} run={:free} frame={session.frame}/>
  </g>
}

fn guided_copies(ladder: Ladder) -> List<Pose> {
  var poses = List<Pose>()
  for lean in 0..=scene.upright by leans_between_copies {
    if ladder.has_swept(lean) { poses.push(ideal.pose_at(ladder, lean)) }
  }

  poses
}

fn free_copies(run: [Pose]) -> List<Pose> {
  var poses = List<Pose>()
  for pose in run {
    if poses.is_empty() or poses[poses.size - 1].distance_to(pose) > meters_between_copies {
      poses.push(pose)
    }
  }

  poses
}

// Each copy is a path of its own, so that they build up where they crowd together.
view Copies(side: Side, poses: List<Pose>) {
  for i, pose in poses key i {
    <path class="copy" d={curve(side, [pose.foot, pose.knee, pose.top])}/>
  }
}

view Traces(index: Size, side: Side, run: Run, frame: Size) {
  for trace in session.board.traces(index, run, frame) key trace.rung {
    if trace.points.size > 1 {
      <path
        class="trace"
        data-rung={trace.rung}
        stroke="hsl({words.hue(trace.rung)} 95% 76%)"
        d={curve(side, trace.points)}
      />
    }
  }
}

// The ladder as its top first left the wall, once the fall has got that far.
fn leaving_pose(index: Size) -> Pose? {
  fall = try session.board.fall
  flight = fall.flights[index]
  leaving = try flight.leaving
  if leaving.frame <= session.frame { flight.film.at(leaving.frame).pose } else { none }
}

view LeavingMark(side: Side, pose: Pose) {
  Pose { foot, knee, top } = pose

  <g class="leaving">
    <path class="pose" d={curve(side, [foot, knee, top])}/>
    <path
      class="pointer"
      d="M0 0l-170 -85v170Z"
      transform="translate({sketch.coordinates(sketch.spot(side, top))}) scale({sketch.outward(side)} 1)"
    />
  </g>
}
