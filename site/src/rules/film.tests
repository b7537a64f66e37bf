test "a ladder that stands makes a short film in which nothing moves" {
  film = Film(Ladder {}, Room { floor: 60 }, none)
  expect film.last_frame() == resting_frames
  expect (film.at(9999).pose.foot - film.at(0).pose.foot).length() < 1e-9
}

test "a ladder on ice clatters down, and stops at the far wall" {
  film = Film(Ladder {}, Room {}, none)
  end = film.at(film.last_frame())
  expect end.motion.is_still() and end.pose.foot.x.is_near(8.0, 0.01) and end.pose.top.y < 1e-6
  expect film.frames.count(frame => frame.knocks.any(knock => knock.face == :floor)) >= 3
}

test "a slow glide is cut off after ten seconds" {
  film = Film(Ladder { lean: 30 }, Room {}, none)
  expect seconds(film.last_frame()) == 10.0 and not film.at(film.last_frame()).motion.is_still()
}

test "a second kick keeps what came before it" {
  once = Film(Ladder {}, Room { floor: 60 }, 100)
  frame = each(80, 1000)
  twice = once.kicked_at(frame, 100)
  expect twice.at(frame).pose == once.at(frame).pose and twice.at(frame + 1).kick == 100
  expect twice.frames.count(it => it.kick is not none) == 2
  expect twice.at(9999).pose.foot.x > once.at(9999).pose.foot.x + 0.1
}

test "however a film is cut into stretches, each knock is in just one" {
  film = Film(Ladder {}, Room {}, none)
  all = film.knocks(-1, 9999)
  cut = all[0].0 - each(0, 1)
  expect film.knocks(-1, cut) + film.knocks(cut, 9999) == all
}

test "the ten seconds start again at each kick" {
  // The kick comes late in a slow glide, and sends it on to the far wall.
  film = Film(Ladder { lean: 30 }, Room {}, none).kicked_at(2300, 100)
  expect film.last_frame() > 2400 and film.at(9999).motion.is_still()
}

test "a kick that moves nothing is still recorded to its end" {
  // The first kick closes the last gap to the far wall.
  film = Film(Ladder { lean: 600 }, Room {}, none).kicked_at(1200, 100)
  again = film.kicked_at(film.last_frame(), 100)
  expect again.frames[film.last_frame()..].all(it => it.motion.is_still())
  expect again.last_frame() - film.last_frame() >= 60 + resting_frames - 1
}
