// Changes to the ladders and the surfaces.
import ../rules/scene { Ladder, Roughness, Rung, Surface, icy, max_ladders, rough, toggle }
import ./course
import ./session

pub table Fitting | label: Str {
  chalk           | "Chalk"
  paint           | "Paint"
}

// What a tap on a rung puts there, or takes away.
pub var tool = Fitting.chalk

pub fn pick_tool(fitting: Fitting) { @tool = fitting }

fn change_at(index: Size, make_change: fn(edit Ladder)) {
  var changed = copy session.board.scene
  if index >= changed.ladders.size { return }
  make_change(edit changed.ladders[index])
  session.rearrange(changed)
}

// Changes the selected ladder.
pub fn change(make_change: fn(edit Ladder)) { change_at(session.selected, make_change) }

pub fn toggle_fitting(index: Size, rung: Rung, fitting: Fitting) {
  change_at(index, ladder => match fitting {
    :chalk => toggle(edit ladder.chalks, rung)
    :paint => toggle(edit ladder.cans, rung)
  })
}

pub fn set_roughness(surface: Surface, roughness: Roughness) {
  var changed = copy session.board.scene
  changed.room.set_roughness(surface, roughness)
  session.rearrange(changed)
}

pub fn flip_finish(surface: Surface) {
  set_roughness(surface, if session.room.roughness(surface) == icy { rough } else { icy })
}

// A second ladder faces the first, and a third is short, so that none hides another.
pub fn add_ladder() {
  count = session.ladders.size
  if count >= max_ladders { return }
  side = if session.ladders[count - 1].side == :left { scene.Side.right } else { :left }
  var changed = copy session.board.scene
  changed.ladders.push(Ladder {
    side,
    length: if count == 1 { 350 } else { 280 },
    chalks: Set.of([5]),
  })

  session.rearrange(changed)
  session.select(count)
}

pub fn remove_ladder() {
  if session.ladders.size == 1 { return }
  before = course.snapshot()
  var changed = copy session.board.scene
  changed.ladders.remove(session.selected)
  session.rearrange(changed)
  course.offer_undo("The ladder was removed.", before)
}
