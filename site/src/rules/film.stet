// One ladder's free run, recorded ahead of time so that it can be played, slowed and wound back.
import json { Json }
import ./body { Body }
import ./jolts { is_jolt }
import ./motion { Motion, Touch, steps_per_second }
import ./pose { Pose }
import ./rest { resting_steps }
import ./scene { Ladder, Room, Strength }

pub const frames_per_second = 240

// A ladder can glide on ice for minutes, so the recording stops this long after the last kick.
pub const longest_seconds = 10
const longest_frames = longest_seconds * frames_per_second

// It goes on for this many frames after the ladder has come to rest, to be sure that it has.
const resting_frames = resting_steps * frames_per_second / steps_per_second

pub fn seconds(frame: Int) -> F64 { F64(frame) / F64(frames_per_second) }

// `frame` is the one that was shown as it was given.
pub data Kick is Json { frame: Size, strength: Strength }

pub data Frame {
  motion: Motion,
  pose: Pose,
  // What has happened since the frame before.
  kick: Strength? = none,
  knocks: List<Touch> = [],
  has_jolt: Bool = false,
  // How high the top was when its wall last pushed it, if it did. The pose is too coarse for that.
  push_height: F64? = none,
  // The push that the wall kept up on the top all through the frame.
  steady_push: F64,
}

// Whether a frame draws its own motion, and that's of the same ladder and room as the other's.
pub spec fn Frame.goes_with(self, other: Motion) -> Bool {
  identical(@pose, @motion.pose())
    and identical(@motion.body, other.body)
    and @motion.room == other.room
    and @motion.side == other.side
}

// The ladder as it's held, with the forces that it would feel if it were let go.
pub fn Frame.first(ladder: Ladder, room: Room) -> Frame {
  motion = Motion.released(ladder, room)
  pose = motion.pose()
  Frame { motion, pose, push_height: pose.top.y, steady_push: motion.push(:top, :wall) }
}

fn Frame.next(self, kick: Strength?) -> Frame {
  claim result.goes_with(@motion) and result.kick == kick
  claim result.motion.boot.strength == (kick else @motion.boot.strength)

  // It has a jolt just when one of its steps does, and any knock is one.
  claim result.has_jolt == (is_jolt returned true)
  claim if not result.knocks.is_empty() { result.has_jolt }

  var next = Frame { motion: @motion, pose: @pose, kick, steady_push: F64.infinity() }
  if kick is some(strength) { next.motion.kick(strength) }
  for _ in 0..steps_per_second / frames_per_second {
    before = copy next.motion
    next.motion.step()
    next.knocks.append(next.motion.touches.filter(touch => touch.knock > 0.0))
    if is_jolt(before, next.motion) { next.has_jolt = true }
    if next.motion.touch(:top, :wall) is some(touch) { next.push_height = touch.point.y }
    next.steady_push = min(next.steady_push, next.motion.push(:top, :wall))
  }

  next.pose = next.motion.pose()
  next
}

pub type Film { pub readonly frames: List<Frame> }
  claim @frames.size >= 1
  claim every frame in @frames { frame.goes_with(@frames[0].motion) }

// Whether it starts with this ladder, as it was held in this room.
pub spec fn Film.is_of(self, ladder: Ladder, room: Room) -> Bool {
  start = @frames[0].motion
  identical(start.body, Body(ladder))
    and start.room == room
    and start.side == ladder.side
    and identical(start.pose(), start.body.pose(start.body.held_place(ladder)))
}

pub spec fn Film.opening_kick(self) -> Strength? { @frames.get(1)?.kick }

// Whether the boot has this strength, and no other, in every frame after this one.
pub spec fn Film.shoves_with(self, strength: Strength, after: Size) -> Bool {
  every i in after + 1..@frames.size { @frames[i].motion.boot.strength == strength }
}

// Whether it keeps all of the other film up to this frame, and is kicked this hard in the next.
pub spec fn Film.adds_kick_to(self, other: Film, frame: Size, strength: Strength) -> Bool {
  @frames.size > frame + 1 and @frames[frame + 1].kick == strength and every i in 0..=frame {
    identical(@frames[i], other.frames[min(i, other.frames.size - 1)])
  }
}

pub fn Film.new(ladder: Ladder, room: Room, kick: Strength?) -> Film {
  claim result.is_of(ladder, room) and result.opening_kick() == kick
  claim if kick is some(strength) { result.shoves_with(strength, 0) }

  Film { frames: recorded([Frame.first(ladder, room)], kick) }
}

// The same run as far as this frame, and then another kick.
pub fn Film.kicked_at(self, frame: Size, strength: Strength) -> Film {
  claim result.frames.size > frame + 1 and result.frames[frame + 1].kick == strength
  claim result.shoves_with(strength, frame)
  claim every i in 0..=frame {
    identical(result.frames[i], @frames[min(i, @frames.size - 1)])
  }

  var frames = List<Frame>()
  for i in 0..=frame { frames.push(@at(i)) }

  Film { frames: recorded(frames, strength) }
}

// The run that comes of these kicks, which are in order. It's what `kicked_at`
// would make of them one by one, but each stretch is only recorded as far as the next kick.
pub fn Film.with_kicks(ladder: Ladder, room: Room, kicks: [Kick]) -> Film {
  claim result.is_of(ladder, room)

  var frames: List<Frame> = [Frame.first(ladder, room)], latest: Strength? = none
  for kick in kicks {
    if kick.frame >= frames.size {
      wanted = kick.frame + 1 - frames.size
      frames = recorded(frames, latest, most: min(wanted, longest_frames))
    }

    while frames.size <= kick.frame { frames.push(frames[frames.size - 1]) }
    latest = kick.strength
  }

  Film { frames: recorded(frames, latest) }
}

fn recorded(take frames: List<Frame>, kick: Strength?, most: Int = longest_frames) -> List<Frame> {
  require frames.size >= 1, most >= 1
  proved require every frame in frames { frame.goes_with(frames[0].motion) }
  claim result.size > old frames.size and result[old frames.size].kick == kick
  claim every i, frame in old frames { identical(result[i], frame) }
  claim every frame in result { frame.goes_with(result[0].motion) }
  claim if kick is some(strength) {
    every i in old frames.size..result.size { result[i].motion.boot.strength == strength }
  }

  var still_for = 0
  for i in 0..most {
    next = frames[frames.size - 1].next(if i == 0 { kick } else { none })
    still_for = if next.motion.is_still() and not next.motion.boot.is_shoving() {
      still_for + 1
    } else {
      0
    }

    frames.push(next)
    if still_for == resting_frames { break }
  }

  frames
}

pub fn Film.last_frame(self) -> Size { @frames.size - 1 }

// A ladder that has stopped stays as it is, while others are still falling.
pub fn Film.at(self, frame: Size) -> read Frame { @frames[min(frame, @last_frame())] }

// The knocks after one frame and up to another, each with its frame.
pub fn Film.knocks(self, after: Int, up_to: Size) -> List<(Size, Touch)> {
  var found = List<(Size, Touch)>()
  for frame in max(after + 1, 0)..=min(up_to, @last_frame()) {
    for knock in @frames[frame].knocks { found.push((frame, knock)) }
  }

  found
}
