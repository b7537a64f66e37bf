// What the tests of the rules share.
import random { Rng }
import ./film { Film }
import ./scene { Ladder, Room, Rung }
import ./story { Event }

pub fn events(film: Film) -> List<Event> { story.beats(film).map(it => it.event) }

// The fingerprint in kicks.tests depends on the order of these draws.
pub fn random_setup(edit rng: Rng) -> (Ladder, Room) {
  ladder = Ladder {
    length: rng.between(250, 450),
    is_hinged: rng.chance(0.5),
    bend: rng.between(10, 90),
    lean: rng.between(0, 900),
    cans: Set.of(List.filled_by(rng.below(3), _ => Rung(rng.below(11)))),
    can_mass: rng.between(2, 40),
  }

  (ladder, Room { left_wall: rng.below(91), floor: rng.below(91), right_wall: rng.below(91) })
}
