import ./scene { Ladder, Room }

// On this floor the steep ladder stands, even after a kick, and the other one slips.
const steep = Ladder { lean: 800 }
const shallow = Ladder { side: :right, lean: 300 }

fn fall_of(ladders: List<Ladder>, is_kicked: Bool) -> Fall {
  Fall(Scene { room: Room { floor: 70 }, ladders }, is_kicked)
}

test "each ladder falls as it would alone, and gets every kick" {
  together = fall_of([steep, shallow], true).kicked_at(100)
  for i, ladder in [steep, shallow] {
    expect together.flights[i] == fall_of([ladder], true).kicked_at(100).flights[0]
    expect together.flights[i].beats.filter(it => it.event == :kicked).map(it => it.frame)
      == [0, 100]
  }
}

test "it's a standstill only if every ladder stands" {
  expect fall_of([steep, steep], false).is_standstill()
  expect not fall_of([steep, shallow], false).is_standstill()
  expect not fall_of([steep], true).is_standstill()
}

test "there's a leaner to kick again while any ladder is still on its wall" {
  expect fall_of([shallow, steep], false).has_leaner(2400)
  expect fall_of([shallow], false).has_leaner(0) and not fall_of([shallow], false).has_leaner(2400)
}

test "a top that settles back on its wall doesn't flatten the rest of the wall's chart" {
  // The ladder weighs 132 newtons.
  scene = Scene { room: Room { floor: 60 }, ladders: [Ladder { length: 450, lean: 485 }] }
  peak = Fall(scene, true).flights[0].wall_pushes().max() else 0.0
  expect 30.0 < peak < 132.0
}
