// The chalk that one ladder has left on the board.
import ../rules/board { Run }
import ../rules/ideal
import ../rules/pose { Pose }
import ../rules/scene { Ladder, Side }
import ../rules/sketch { curve }
import ../rules/story { Parting }
import ../state/session
import ./words

// A guided ladder leaves a faint copy every two and a half degrees.
const leans_between_copies = 25

// A free one leaves a copy whenever a joint has gone this far since the last.
const meters_between_copies = 0.17

pub view Marks(index: Size, ladder: Ladder) {
  <g class="marks-{index}">
    <g class="guided">
      <Copies side={ladder.side} poses={guided_copies(ladder)}/>
      if not ladder.is_hinged and ladder.sweep is some(sweep) {
        <path
          class="astroid"
          d={curve(ladder.side, ideal.samples(sweep).map(lean => ideal.astroid_at(ladder, lean)))}
        />
      }
      <Traces index={index} side={ladder.side} run={:guided} frame={0}/>
    </g>
    <g class="free">
      <Copies
        side={ladder.side}
        poses={free_copies(session.board.poses(index, :free, session.frame))}
      />
      <Traces index={index} side={ladder.side} run={:free} frame={session.frame}/>
      if first_parting(index) is some(parting) {
        <PartingMark side={ladder.side} parting={parting}/>
      }
    </g>
  </g>
}

fn guided_copies(ladder: Ladder) -> List<Pose> {
  var poses = List<Pose>()
  for lean in 0..=scene.upright by leans_between_copies {
    if ladder.has_swept(lean) { poses.push(ideal.pose_at(ladder, lean)) }
  }

  poses
}

fn free_copies(run: [Pose]) -> List<Pose> {
  var poses = List<Pose>()
  for pose in run {
    if poses.is_empty() or poses[poses.size - 1].distance_to(pose) > meters_between_copies {
      poses.push(pose)
    }
  }

  poses
}

// Each copy is a path of its own, so that they build up where they crowd together.
view Copies(side: Side, poses: List<Pose>) {
  for i, pose in poses key i {
    <path class="copy" d={curve(side, [pose.foot, pose.knee, pose.top])}/>
  }
}

view Traces(index: Size, side: Side, run: Run, frame: Size) {
  for trace in session.board.traces(index, run, frame) key trace.rung {
    if trace.points.size > 1 {
      <path
        class="trace"
        data-rung={trace.rung}
        stroke="hsl({words.hue(trace.rung)} 95% 76%)"
        d={curve(side, trace.points)}
      />
    }
  }
}

fn first_parting(index: Size) -> Parting? {
  fall = try session.board.fall
  for beat in fall.flights[index].beats {
    if beat.frame <= session.frame and beat.event is :parted(parting) { return parting }
  }

  none
}

// The ladder as it was when the wall stopped pushing it.
view PartingMark(side: Side, parting: Parting) {
  Pose { foot, knee, top } = parting.pose

  <g class="parting">
    <path class="pose" d={curve(side, [foot, knee, top])}/>
    <path
      class="pointer"
      d="M0 0l-170 -85v170Z"
      transform="translate({sketch.coordinates(sketch.spot(side, top))}) scale({sketch.outward(side)} 1)"
    />
  </g>
}
