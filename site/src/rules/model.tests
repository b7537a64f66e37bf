// A slow, separate calculation of a fall, for other tests to compare with. It's written from the
// README, and must share no code or constant with the simulation.
//
// The simulation follows a center of mass and two slopes, and relaxes toward its forces. This
// follows the joints themselves, ties them together with rods, and tries each thing that a contact
// can do.
import vectors { Vec2, vec2 }
import ./scene { Ladder, Room }

type Point = Vec2<F64>

// A vector at each joint: the foot, any hinge, and the top.
type Spread = List<Point>

data Plane { normal: Point, offset: F64, friction: F64, bounce: F64 }

// A joint that's near a plane, and the least speed at which it may move away in this step.
data Contact { joint: Size, plane: Plane, least: F64, knock: F64 }

type Doing = holding | sliding_on | sliding_back | leaving
type Boot = shoving | keeping_up | left_behind

// An unknown impulse, which acts along `acts` so as to bring the speed along `reads` to `speed`.
data Tie { reads: Spread, acts: Spread, speed: F64 }

// What the boot and each contact may be doing in one step.
data Guess { boot: Boot, doings: List<Doing> }

type Model {
  step: F64,
  rod_length: F64,
  // The most that the boot shoves with, in newtons.
  hardest_shove: F64,
  // The inverse of the joints' mass matrix, which is the same across as it is up.
  mobility: List<List<F64>>,
  planes: List<Plane>,
  points: Spread,
  speeds: Spread,
  last_guess: Guess = Guess { boot: :left_behind, doings: [] },
}

fn Model.new(ladder: Ladder, room: Room, percent: Int, steps_per_second: Int) -> Model {
  (meters, rods) = (F64(ladder.length) / 100.0, if ladder.is_hinged { 2 } else { 1 })
  (near, far) = if ladder.side == :left {
    (room.left_wall, room.right_wall)
  } else {
    (room.right_wall, room.left_wall)
  }

  masses = mass_matrix(ladder, rods)
  Model {
    step: 1.0 / F64(steps_per_second),
    rod_length: meters / F64(rods),
    hardest_shove: 0.0981 * F64(percent) * masses.sum(row => row.sum()),
    mobility: List.filled_by(rods + 1, i => {
      unit = List.filled_by(rods + 1, j => if i == j { 1.0 } else { 0.0 })
      solve_linear(copy masses, unit) else panic("a ladder has mass")
    }),
    planes: [
      Plane {
        normal: vec2(0.0, 1.0),
        offset: 0.0,
        friction: F64(room.floor) / 100.0,
        bounce: 0.35,
      },
      Plane { normal: vec2(1.0, 0.0), offset: 0.0, friction: F64(near) / 100.0, bounce: 0.0 },
      Plane { normal: vec2(-1.0, 0.0), offset: 8.0, friction: F64(far) / 100.0, bounce: 0.0 },
    ],
    points: held_points(ladder, meters),
    speeds: List.filled(rods + 1, vec2(0.0, 0.0)),
  }
}

// A bit of mass that's a share s along a rod moves with 1 - s of one end and s of the other.
fn mass_matrix(ladder: Ladder, rods: Size) -> List<List<F64>> {
  var matrix = List.filled(rods + 1, List.filled(rods + 1, 0.0))
  rail = 0.03 * F64(ladder.length) / F64(rods)
  for rod in 0..rods {
    for i in 0..2 {
      for j in 0..2 {
        matrix[rod + i][rod + j] += rail / (if i == j { 3.0 } else { 6.0 })
      }
    }
  }

  for rung in ladder.cans {
    rod = min(rung * rods / 10, rods - 1)
    along = F64(rung * rods) / 10.0 - F64(rod)
    shares = [1.0 - along, along]
    for i in 0..2 {
      for j in 0..2 {
        matrix[rod + i][rod + j] += F64(ladder.can_mass) * shares[i] * shares[j]
      }
    }
  }

  matrix
}

fn held_points(ladder: Ladder, meters: F64) -> Spread {
  lean = (F64(ladder.lean) / 10.0).to_radians()
  fold = if ladder.is_hinged { (F64(ladder.bend) / 2.0).to_radians() } else { 0.0 }
  foot = vec2(meters * fold.cos() * lean.cos(), 0.0)
  top = vec2(0.0, meters * fold.cos() * lean.sin())
  if not ladder.is_hinged { return [foot, top] }
  [foot, (foot + top) / 2.0 + vec2(lean.sin(), lean.cos()) * (meters / 2.0 * fold.sin()), top]
}

fn Model.at(self, joint: Size, vector: Point) -> Spread {
  List.filled_by(@points.size, i => if i == joint { vector } else { vec2(0.0, 0.0) })
}

fn Model.pushed(self, take speeds: Spread, impulse: Spread, times: F64) -> Spread {
  for i, row in @mobility {
    for j, factor in row { speeds[i] += impulse[j] * (factor * times) }
  }

  speeds
}

fn dot(a: Spread, b: Spread) -> F64 {
  var total = 0.0
  for i, vector in a { total += vector.dot(b[i]) }
  total
}

// Each rod has to have its right length at the end of the step.
fn Model.rods(self) -> List<Tie> {
  List.filled_by(@points.size - 1, rod => {
    (span, spin) = (@points[rod + 1] - @points[rod], @speeds[rod + 1] - @speeds[rod])
    var pull = @at(rod + 1, span)
    pull[rod] = -span
    slack = @rod_length * @rod_length - span.dot(span) - spin.dot(spin) * @step * @step
    Tie { reads: pull, acts: pull, speed: slack / (2.0 * @step) }
  })
}

fn Model.contacts(self) -> List<Contact> {
  var found = List<Contact>()
  for joint, point in @points {
    for plane in @planes {
      (gap, closing) = (plane.normal.dot(point) + plane.offset, -plane.normal.dot(@speeds[joint]))
      if gap > 100.0 * @step { continue }
      knock = if closing > 0.5 and closing * @step > gap { closing } else { 0.0 }
      least = if knock > 0.0 { knock * plane.bounce } else { -gap / @step }
      found.push(Contact { joint, plane, least, knock })
    }
  }

  found
}

fn Plane.along(self) -> Point { vec2(@normal.y, -@normal.x) }

fn Model.ties(self, contact: Contact, doing: Doing) -> List<Tie> {
  (normal, along) = (contact.plane.normal, contact.plane.along())
  (out, aside) = (@at(contact.joint, normal), @at(contact.joint, along))
  drag =
    along * (if doing == :sliding_on { -contact.plane.friction } else { contact.plane.friction })
  match doing {
    :leaving => []
    :holding => [
      Tie { reads: out, acts: out, speed: contact.least },
      Tie { reads: aside, acts: aside, speed: 0.0 },
    ]
    else => [Tie { reads: out, acts: @at(contact.joint, normal + drag), speed: contact.least }]
  }
}

const tiny = 1e-9

// The speeds that follow from a guess, unless they contradict it.
fn Model.attempt(self, guess: Guess, contacts: [Contact], is_kicked: Bool) -> Spread? {
  shove = @at(0, vec2(1.0, 0.0))
  var speeds = @speeds.map(it => it - vec2(0.0, 9.81 * @step)), ties = List<Tie>()
  if guess.boot == :shoving { speeds = @pushed(speeds, shove, @hardest_shove * @step) }
  for i, contact in contacts { ties.append(@ties(contact, guess.doings[i])) }
  if guess.boot == :keeping_up { ties.push(Tie { reads: shove, acts: shove, speed: 3.0 }) }
  ties.append(@rods())

  effects = ties.map(tie => @pushed(@at(0, vec2(0.0, 0.0)), tie.acts, 1.0))
  impulses = try solve_linear(
    ties.map(tie => effects.map(effect => dot(tie.reads, effect))),
    ties.map(tie => tie.speed - dot(tie.reads, speeds)),
  )
  for i, tie in ties { speeds = @pushed(speeds, tie.acts, impulses[i]) }

  var next = 0
  for i, contact in contacts {
    (plane, speed) = (contact.plane, speeds[contact.joint])
    is_lawful = match guess.doings[i] {
      :leaving => plane.normal.dot(speed) > contact.least - tiny
      :holding =>
        impulses[next] >= 0.0 and impulses[next + 1].abs() <= plane.friction * impulses[next]
      :sliding_on => impulses[next] >= 0.0 and plane.along().dot(speed) > -tiny
      :sliding_back => impulses[next] >= 0.0 and plane.along().dot(speed) < tiny
    }

    if not is_lawful { return none }
    next += @ties(contact, guess.doings[i]).size
  }

  is_boot_right = match guess.boot {
    :shoving => is_kicked and speeds[0].x <= 3.0
    :keeping_up => is_kicked and 0.0 <= impulses[next] <= @hardest_shove * @step
    :left_behind => not is_kicked or speeds[0].x >= 3.0
  }

  if is_boot_right { speeds } else { none }
}

fn is_at_rest(speeds: Spread) -> Bool { dot(speeds, speeds) < 1e-12 }

// A ladder at rest stays put if its surfaces can hold it.
fn Model.find_speeds(edit self, contacts: [Contact], is_kicked: Bool) -> Spread {
  if is_at_rest(@speeds) and @search(contacts, is_kicked, is_at_rest) is some(speeds) {
    return speeds
  }

  @search(contacts, is_kicked, _ => true) else panic("the model has no answer")
}

// The last step's guess nearly always works. Otherwise this tries them all, with holding first.
fn Model.search(
  edit self,
  contacts: [Contact],
  is_kicked: Bool,
  will_do: fn(Spread) -> Bool,
) -> Spread? {
  if @last_guess.doings.size == contacts.size
      and @attempt(@last_guess, contacts, is_kicked) is some(speeds)
      and will_do(speeds) {
    return speeds
  }

  for number in 0..4.pow(contacts.size) {
    for boot in Boot.all {
      if not is_kicked and boot != :left_behind { continue }
      guess = Guess {
        boot,
        doings: List.filled_by(contacts.size, i => Doing.all[number / 4.pow(i) % 4]),
      }

      speeds = @attempt(guess, contacts, is_kicked) else continue
      if not will_do(speeds) { continue }
      @last_guess = guess
      return speeds
    }
  }

  none
}

// Elimination, and then substitution from the last row up.
fn solve_linear(take rows: List<List<F64>>, take totals: List<F64>) -> List<F64>? {
  count = rows.size
  for i in 0..count {
    var best = i
    for j in i..count {
      if rows[j][i].abs() > rows[best][i].abs() { best = j }
    }

    if rows[best][i].abs() < 1e-13 { return none }
    rows.swap(i, best)
    totals.swap(i, best)
    for j in i + 1..count {
      factor = rows[j][i] / rows[i][i]
      totals[j] -= factor * totals[i]
      for k in i..count { rows[j][k] -= factor * rows[i][k] }
    }
  }

  for i in reverse 0..count {
    for k in i + 1..count { totals[i] -= rows[i][k] * totals[k] }
    totals[i] /= rows[i][i]
  }

  totals
}

pub data Landing { seconds: F64, speed: F64 }

pub data Course {
  // The foot, the middle and the top, 240 times a second.
  shapes: List<List<Point>> = [],
  // The first time that the hinge or the top strikes the floor.
  landing: Landing? = none,
  // How high the top was at its wall's last push, before it first got a centimeter clear. If it
  // then stayed within a millimeter for over half a second, how high it was as that stay ended.
  leaving: F64? = none,
}

fn Model.shape(self) -> List<Point> {
  (foot, top) = (@points[0], @points[@points.size - 1])
  [foot, if @points.size == 3 { @points[1] } else { (foot + top) / 2.0 }, top]
}

// Follows a ladder for this many frames, at a whole number of steps to each. Any kick comes at the
// start, with this percentage of the ladder's loaded weight.
pub fn course(
  ladder: Ladder,
  room: Room,
  kick: Int?,
  frames: Int,
  steps_per_second: Int,
) -> Course {
  var model = Model(ladder, room, kick else 0, steps_per_second)
  var found = Course { shapes: [model.shape()] }
  top = model.points.size - 1
  var left_at = model.points[top].y, stayed_for: Int? = 0
  for step in 1..=frames * steps_per_second / 240 {
    contacts = model.contacts()
    model.speeds = model.find_speeds(contacts, kick is not none and 4 * step <= steps_per_second)
    for i, Contact { joint, plane, knock, .. } in contacts {
      if model.last_guess.doings[i] == :leaving { continue }
      if joint == top and plane.normal.x > 0.0 { (left_at, stayed_for) = (model.points[top].y, 0) }
      if found.landing is none and knock > 0.0 and joint > 0 and plane.normal.y > 0.0 {
        found.landing = Landing { seconds: F64(step) * model.step, speed: knock }
      }
    }

    for i in 0..=top { model.points[i] += model.speeds[i] * model.step }
    stayed_for = if model.points[top].x <= 0.001 { stayed_for.map(it => it + 1) } else { none }
    if 2 * (stayed_for else 0) > steps_per_second { left_at = model.points[top].y }
    if found.leaving is none and model.points[top].x > 0.01 { found.leaving = left_at }
    if step * 240 % steps_per_second == 0 { found.shapes.push(model.shape()) }
  }

  found
}

test "the model gives the textbook's answers on ice" {
  found = course(Ladder { lean: 600 }, Room {}, none, 240, 4800)
  height = 12.0.sqrt()
  expect (found.leaving else 0.0).is_near(height * 2.0 / 3.0, 0.002)

  // It lands with all its energy but for the sideways glide.
  expect (found.landing?.speed else 0.0).is_near(
    (3.0 * 9.81 * height * (1.0 - 0.75 / 9.0)).sqrt(),
    0.01,
  )
}
