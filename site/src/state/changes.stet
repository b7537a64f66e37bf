// What counts as a change. A tab saves its own board whenever that differs, but only a change is
// passed on to new tabs.
import ../rules/scene { Ladder, Scene, upright }
import ./course
import ./keeping
import ./saves { Saved }
import ./session
import ./tour

// A Guide over whole curves has nothing to draw, and will leave the board as it found it. So the
// leans that it passes through aren't a change, unless it's stopped at one of them.
live is_retracing =
  tour.is_running and tour.started_from.all(it => it.has_swept(0) and it.has_swept(upright))

// The scene, less those passing leans.
live scene_that_counts = if @is_retracing {
  at_home = List.filled_by(session.ladders.size, i => {
    Ladder { ..session.ladders[i], lean: tour.started_from[i].lean }
  })

  Scene { ..session.board.scene, ladders: at_home }
} else {
  session.board.scene
}

// It's none as the tab opens, because making a board its own isn't a change.
var last_counted: Saved? = none

task save {
  restart on course.lesson, session.board.scene, @scene_that_counts, keeping.shelf

  saves.save_own(board_with(session.board.scene))
  pass_on_if_changed(board_with(@scene_that_counts))
}

// Reloading or closing the tab stops a Guide, so the leans that it had got to count after all. But
// they don't replace a change that another tab has made since they last moved.
task count_leans_on_exit {
  loop {
    await Window.wait_for(["pagehide"])
    if not saves.is_overtaken { pass_on_if_changed(board_with(session.board.scene)) }
  }
}

fn pass_on_if_changed(board: Saved) {
  if @last_counted is some(before) and before != board { saves.pass_on(board) }
  @last_counted = board
}

fn board_with(scene: Scene) -> Saved {
  Saved { lesson: course.lesson, scene, shelf: keeping.shelf }
}
