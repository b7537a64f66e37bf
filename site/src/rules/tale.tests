import ./film { Kick }
import ./scene { Scene, Strength }

fn beats_of(told: [Line], ladder: Size?) -> List<Beat> {
  told.filter(it => it.ladder == ladder).map(it => it.beat)
}

test "among others, a ladder that stays up is told of just as it would be alone" (
  scene: Scene,
  first: Strength,
  frame: u8,
  second: Strength,
) {
  set_time_limit(120s)
  kicks = [Kick { frame: 0, strength: first }, Kick { frame: Size(frame) + 1, strength: second }]
  told = lines(Fall.with_kicks(scene, kicks))
  expect beats_of(told, none)
    == kicks.map(it => Beat { frame: it.frame, event: :kicked(it.strength) })
  for kick in kicks {
    expect told.first_where(it => it.beat.frame == kick.frame)?.beat.event is some(:kicked(_))
  }

  for index, ladder in scene.ladders {
    var alone = beats_of(lines(Fall.with_kicks(Scene { ..scene, ladders: [ladder] }, kicks)), 0)
    if scene.ladders.size > 1 and alone.any(it => it.event is :landed(_)) {
      alone.retain(it => it.event is :left_the_wall(_) | :landed(_))
    }

    expect beats_of(told, index) == alone
  }
}
