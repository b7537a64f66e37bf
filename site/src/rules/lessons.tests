// Each lesson has to do what its prompt says.
import ./fall { Fall }

fn stands(scene: Scene) -> Bool { Fall(scene, none).is_standstill() }

test "the first ladder stands until it's kicked, and then ends well clear of the wall" {
  expect stands(scene_of(:first_kick))
  expect Fall(scene_of(:first_kick), 100).flights[0].film.at(9999).pose.top.x > 1.0
}

test "the ladder on the edge bears a can on rung 6, but not on rung 7" {
  var edge = scene_of(:on_the_edge)
  expect stands(edge)
  edge.ladders[0].cans = Set.of([6])
  expect stands(edge)
  edge.ladders[0].cans = Set.of([7])
  expect not stands(edge)
}

test "the arch stands until its wall is iced" {
  var arch = scene_of(:the_arch)
  expect stands(arch)
  arch.room.left_wall = scene.icy
  expect not stands(arch)
}
