// What's worth telling about a ladder: what it will do if it's let go, and what it did.
import json { Json }
import ./film { Film, frames_per_second }
import ./motion { Motion }
import ./pose { Pose }
import ./rest { is_steady }
import ./scene { Ladder, Room, Roughness, Strength, roughest }

// A top has left its wall once it's this many meters from it.
const clear_of_wall = 0.01

// One that's within this many meters is still against it. If it stays so for over `longest_pause`
// frames after the wall's last push, it hasn't left until that stay ends.
const against_wall = 0.001
const longest_pause = frames_per_second / 2

// A top that's lower than this is as good as on the floor.
const ankle_height = 0.05

pub type Forecast = stands | slips | buckles

pub fn forecast(released: Motion) -> Forecast {
  if is_steady(released) { return :stands }
  if released.touches.any(touch => touch.joint == :foot and touch.is_sliding()) {
    :slips
  } else {
    :buckles
  }
}

// The smoothest floor on which this ladder would stand, or none if it falls on any floor.
pub fn least_floor(ladder: Ladder, room: Room) -> Roughness? {
  floors = List.filled_by(roughest + 1, i => Roughness(i))
  first =
    floors.partition_point(floor => not is_steady(Motion.released(ladder, Room { ..room, floor })))
  try floors.get(first)
}

pub fn is_leaning(pose: Pose) -> Bool { pose.top.x < clear_of_wall and pose.top.y > ankle_height }

// These two are saved with a kept fall. `share` compares the top's height with where it started.
pub data Leaving is Json { frame: Size, height: F64, share: F64 }
pub data Landing is Json { frame: Size, speed: F64 }

pub type Event =
  | kicked(Strength)
  | slipped
  | left_the_wall(Leaving)
  | returned
  | landed(speed: F64)
  | stood
  | stopped
  | cut_off

pub data Beat { frame: Size, event: Event }

// The film's turning points, in the order that they happen.
pub fn beats(film: Film) -> List<Beat> {
  var found = List<Beat>()
  for frame, shot in film.frames {
    if shot.kick is some(strength) {
      found.push(Beat { frame: frame - 1, event: :kicked(strength) })
    }
  }

  if first_slip(film) is some(beat) { found.push(beat) }
  found.append(wall_beats(film))
  if landing_beat(film) is some(beat) { found.push(beat) }
  found.push(ending(film))
  found.sorted_by(beat => beat.frame)
}

fn first_slip(film: Film) -> Beat? {
  frame = try film.frames.find_where(it => it.motion.touch(:foot, :floor)?.is_sliding() else false)
  Beat { frame, event: :slipped }
}

// Each time that the top leaves its wall, and each time that it comes back.
fn wall_beats(film: Film) -> List<Beat> {
  var found = List<Beat>(), last_push: Size = 0, is_away = false
  for frame, shot in film.frames {
    if shot.push_height is not none {
      if is_away and is_leaning(shot.pose) { found.push(Beat { frame, event: :returned }) }
      (last_push, is_away) = (frame, false)
    } else if not is_away and shot.pose.top.x > clear_of_wall {
      if leaving_after(film, last_push) is some(beat) { found.push(beat) }
      is_away = true
    }
  }

  found
}

// The top takes a while to get clear, so its leaving is dated back to the wall's last push, or to
// the end of a long stay against the wall.
fn leaving_after(film: Film, last_push: Size) -> Beat? {
  stay = film.frames[last_push + 1..].find_where(it => it.pose.top.x > against_wall)
    else panic("this top got clear of its wall")
  (frame, height) = if stay > longest_pause {
    (last_push + stay, film.at(last_push + stay).pose.top.y)
  } else {
    (last_push, try film.at(last_push).push_height)
  }

  start = film.at(0).pose.top.y
  if min(start, height) < ankle_height { return none }
  Beat { frame, event: :left_the_wall(Leaving { frame, height, share: height / start }) }
}

// A foot may skip along the floor, but that isn't a landing.
fn landing_beat(film: Film) -> Beat? {
  for frame, shot in film.frames {
    if shot.knocks.first_where(it => it.face == :floor and it.joint != :foot) is some(touch) {
      return Beat { frame, event: :landed(touch.knock) }
    }
  }

  none
}

fn ending(film: Film) -> Beat {
  last_move = film.frames.find_last_where(it => not it.motion.is_still())
  frame = last_move else return Beat { frame: 0, event: :stood }
  if frame == film.last_frame() { return Beat { frame, event: :cut_off } }
  Beat { frame: frame + 1, event: :stopped }
}
