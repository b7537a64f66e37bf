// Ready-made scenes, each with something to try.
import json { Json }
import ./scene { Ladder, Room, Scene, Sweep, rough, upright }

pub table Lesson | title: Str {
  first_kick     | "First kick"
  two_thirds     | "Two thirds"
  on_the_edge    | "On the edge"
  paint_race     | "Paint race"
  the_arch       | "The arch"
  the_star       | "The star"
}

pub Lesson is Json

pub table prompt(lesson: Lesson) -> Str {
  :first_kick  => "The dashed curves are the textbook's. Kick the ladder, and see how long it follows them."
  :two_thirds  => "Everything is ice. Let go from any lean, and compare where the top starts with where it leaves the wall."
  :on_the_edge => "This one only just stands. Let go, then hang a can on it. How high can the can go?"
  :paint_race  => "Two equal ladders carry the same paint, one high and one low. Which lands first?"
  :the_arch    => "The hinge is loose, so only friction holds this up. Let go, then tap the wall to ice it."
  :the_star    => "Press Guide. The ladder is always straight, so where does the curve come from?"
}

const whole_sweep = Sweep { low: 0, high: upright }

pub fn scene_of(lesson: Lesson) -> Scene {
  match lesson {
    :first_kick => Scene {
      room: Room { floor: 10 },
      ladders: [
        Ladder {
          length: 450,
          lean: 780,
          sweep: whole_sweep,
          chalks: Set.of([2, 5, 7, 9]),
          cans: Set.of([3]),
        },
      ],
    }
    :two_thirds => Scene {
      room: Room {},
      ladders: [Ladder { lean: 750, sweep: whole_sweep, chalks: Set.of([5, 10]) }],
    }
    :on_the_edge => Scene {
      room: Room { floor: 30 },
      ladders: [Ladder { lean: 630, chalks: Set.of([5, 10]), can_mass: 20 }],
    }
    :paint_race => Scene { room: Room {}, ladders: [racer(:left, 9), racer(:right, 2)] }
    :the_arch => Scene {
      room: Room { left_wall: rough, floor: rough },
      ladders: [
        Ladder {
          length: 450,
          is_hinged: true,
          bend: 36,
          lean: 560,
          sweep: whole_sweep,
          chalks: Set.of([3, 5, 8, 10]),
        },
      ],
    }
    :the_star => Scene {
      room: Room {},
      ladders: [Ladder { lean: 600, chalks: Set.of([1, 3, 5, 7, 9]) }],
    }
  }
}

fn racer(side: scene.Side, rung: scene.Rung) -> Ladder {
  Ladder {
    side,
    length: 350,
    lean: 750,
    chalks: Set.of([rung]),
    cans: Set.of([rung]),
    can_mass: 30,
  }
}
