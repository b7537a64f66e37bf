test "a sweep grows to cover every lean that the ladder has been guided through" {
  var ladder = Ladder { lean: 700 }
  ladder.guide(700)
  expect ladder.sweep is none
  ladder.guide(400)
  ladder.guide(550)
  expect ladder.sweep == Sweep { low: 400, high: 700 }
  ladder.guide(820)
  expect ladder.sweep == Sweep { low: 400, high: 820 } and ladder.lean == 820
}
