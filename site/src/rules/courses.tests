// These compare whole falls with the separate calculation in model.tests, at a finer step.
import random
import ./film { Film, seconds }
import ./helpers { random_setup }
import ./model { Course, Landing }
import ./scene { Ladder, Lean, Room, Roughness, Rung, Side, Strength }
import ./story

// What the page draws and tells of a fall, in the model's terms.
fn course_of(film: Film) -> Course {
  var found = Course { shapes: film.frames.map(it => [it.pose.foot, it.pose.knee, it.pose.top]) }
  for beat in story.beats(film) {
    if beat.event is :landed(speed) {
      found.landing = Landing { seconds: seconds(beat.frame), speed }
    }

    if beat.event is :left_the_wall(leaving) and found.leaving is none {
      found.leaving = leaving.height
    }
  }

  found
}

// The furthest that a joint gets from its place in the other course, before this frame.
fn greatest_gap(a: Course, b: Course, end: Size) -> F64 {
  var greatest = 0.0
  for frame in 0..end {
    for joint in 0..3 {
      greatest = max(greatest, (a.shapes[frame][joint] - b.shapes[frame][joint]).length())
    }
  }

  greatest
}

// The frame in which it lands, or its last.
fn landing_frame(course: Course) -> Size {
  landing = course.landing else return course.shapes.size - 1
  (landing.seconds * 240.0).round().to_int_clamped(0, course.shapes.size - 1)
}

// It has to come down as the model does, to within a centimeter and about a frame.
fn expect_same_descent(ladder: Ladder, room: Room, kick: Strength?) {
  drawn = course_of(Film(ladder, room, kick))
  worked = model.course(ladder, room, kick, landing_frame(drawn) + 2, 4800)
  expect greatest_gap(drawn, worked, landing_frame(drawn)) < 0.01
  expect drawn.landing is some(a)
    and worked.landing is some(b)
    and a.seconds.is_near(b.seconds, 0.005)
    and a.speed.is_near(b.speed, 0.05)
  expect drawn.leaving is some(a) and worked.leaving is some(b) and a.is_near(b, 0.01)
}

fn some_cans() -> Set<Rung> { each(Set<Rung>(), Set.of([8]), Set.of([1, 6])) }

test "a plain ladder comes down against friction as the model does" {
  ladder = Ladder { length: 380, lean: 550, cans: some_cans(), can_mass: 15 }
  room = Room { left_wall: each(0, 25, 60), floor: each(5, 15) }
  expect_same_descent(ladder, room, each(none, some(100)))
}

test "so does a hinged one, on ice or with friction" {
  ladder = Ladder { is_hinged: true, bend: each(20, 50), lean: 550, cans: some_cans() }
  (wall, floor) = each((0, 0), (30, 0), (0, 10), (15, 12))
  expect_same_descent(ladder, Room { left_wall: wall, floor }, each(none, some(100)))
}

test "so does one that's kicked more gently" {
  ladder = Ladder { is_hinged: each(false, true), lean: 550, cans: some_cans() }
  expect_same_descent(ladder, Room { left_wall: 15, floor: 12 }, each(5, 40, 99))
}

test "so does one that buckles while its foot holds, on either side of the room" {
  ladder = Ladder { side: each(Side.left, :right), is_hinged: true, bend: 60, lean: 500 }
  expect_same_descent(ladder, Room { left_wall: 0, floor: 90, right_wall: 3 }, none)
}

test "any plain ladder that's let go follows the model, until it lands" (
  given: Ladder,
  room: Room,
) {
  set_time_limit(120s)
  ladder = Ladder { ..given, is_hinged: false }
  drawn = course_of(Film(ladder, room, none))
  end = min(landing_frame(drawn), 480)
  expect greatest_gap(drawn, model.course(ladder, room, none, end, 4800), end) < 0.01
}

test "a top-heavy one that could either stand or slide stays put under a kick, as the model's does" {
  ladder = Ladder { lean: 600, cans: Set.of([10]), can_mass: 40 }
  (room, kick) = (Room { left_wall: each(0, 30), floor: 90 }, Strength(each(26, 38)))
  drawn = course_of(Film(ladder, room, kick))
  expect greatest_gap(drawn, model.course(ladder, room, kick, 120, 4800), 120) < 1e-6
}

// How far a kicked ladder ever gets from the model's, from the kick until it's at rest.
fn gap_to_the_end(ladder: Ladder, floor: Roughness) -> F64 {
  room = Room { left_wall: 10, floor, right_wall: 30 }
  drawn = course_of(Film(ladder, room, 100))
  if drawn.landing is none { panic("this ladder was meant to fall") }
  greatest_gap(drawn, model.course(ladder, room, 100, drawn.shapes.size, 19200), drawn.shapes.size)
}

test "a ladder bounces and slides to rest within two centimeters of the model's" {
  plain = Ladder { lean: 500, cans: some_cans() }
  expect gap_to_the_end(plain, 3) < 0.02 and gap_to_the_end(plain, 15) < 0.02
}

test "so does a hinged one, unless a heavy upper half flails and magnifies the step's error" {
  (hinged, floor) = (Ladder { is_hinged: true, lean: 500 }, each(3, 15))
  expect gap_to_the_end(hinged, floor) < 0.02
  expect gap_to_the_end(Ladder { ..hinged, cans: Set.of([1, 6]) }, floor) < 0.02
  expect gap_to_the_end(Ladder { ..hinged, cans: Set.of([8]) }, floor) < 0.2
}

// The rest measure how much the answers owe to the step, against one that's sixteen times finer.

// The page's course and the model's, to a second after the page's ladder lands or stops.
fn both_courses(ladder: Ladder, room: Room, kick: Strength?) -> (Course, Course) {
  drawn = course_of(Film(ladder, room, kick))
  (drawn, model.course(ladder, room, kick, landing_frame(drawn) + 240, 19200))
}

fn lands_at(course: Course, time: F64, margin: F64) -> Bool {
  course.landing is some(landing) and landing.seconds.is_near(time, margin)
}

// The floor all but stops this ladder after the kick, so the smallest change delays it a lot.
fn nearly_saved(lean: Lean) -> (Course, Course) {
  both_courses(Ladder { length: 309, lean }, Room { left_wall: 10, floor: 60 }, 100)
}

test "a ladder that's nearly saved lands late, but by less than a tenth of a degree would make it" {
  (drawn, worked) = nearly_saved(704)
  expect lands_at(drawn, 1.89, 0.005) and lands_at(worked, 1.80, 0.005)
  expect nearly_saved(705).1.landing is some(steeper) and steeper.seconds > 1.89
}

test "the step moves the lean at which that ladder is saved by a tenth of a degree" {
  lean = each(705, 706, 707)
  (ladder, room) = (Ladder { length: 309, lean }, Room { left_wall: 10, floor: 60 })
  expect (course_of(Film(ladder, room, 100)).landing is none) == (lean >= 706)
  expect (model.course(ladder, room, 100, 1200, 19200).landing is none) == (lean >= 707)
}

// Of the falls that land in either course, how many agree, in three ways.
data Survey { landings: Int = 0, on_time: Int = 0, at_speed: Int = 0, left_alike: Int = 0 }

fn survey(count: Int) -> Survey {
  var found = Survey {}
  for i in 0..count {
    var rng = random.stream(1200, i)
    (ladder, room) = random_setup(edit rng)
    (drawn, worked) = both_courses(ladder, room, if rng.chance(0.5) { 100 } else { none })
    if drawn.landing is none and worked.landing is none { continue }

    found.landings += 1
    if (drawn.leaving else 0.0).is_near(worked.leaving else 0.0, 0.01) { found.left_alike += 1 }
    (some(a), some(b)) = (drawn.landing, worked.landing) else continue
    if a.seconds.is_near(b.seconds, 0.01) { found.on_time += 1 }
    if a.speed.is_near(b.speed, 0.1) { found.at_speed += 1 }
  }

  found
}

test "nineteen falls in twenty are told to 0.01 s, 0.1 m/s and a centimeter" {
  set_time_limit(120s)
  Survey { landings, on_time, at_speed, left_alike } = survey(200)
  expect landings > 140
  for alike in [on_time, at_speed, left_alike] { expect alike * 20 >= landings * 19 }
}
