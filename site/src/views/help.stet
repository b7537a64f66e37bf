// The keyboard's shortcuts, and the sheet that explains the page.
import widgets/dialog
import widgets/shortcuts
import ../state/session
import ../state/tour

pub table Shortcut | keys: shortcuts.Keys | label: Str {
  kick             | "k"                  | "Kick"
  let_go           | "l"                  | "Let go"
  guide            | "g"                  | "Guide through the ideal motion"
  stand_up         | "s"                  | "Stand up"
  play             | "p"                  | "Play or pause"
  back             | ","                  | "Step back"
  forward          | "."                  | "Step forward"
  help             | "?"                  | "Show this help"
}

pub const commands: List<shortcuts.Command<Shortcut>> =
  Shortcut.all.map(it => shortcuts.Command { id: it, label: it.label, keys: it.keys })

// A step is a fortieth of a second.
const frames_per_step = 6

pub var is_open = false

pub fn run(shortcut: Shortcut) {
  match shortcut {
    :kick => session.kick()
    :let_go => session.let_go()
    :guide => tour.start()
    :stand_up => session.stand_up()
    :play => session.play_or_pause()
    :back => session.wind_to(max(session.frame - frames_per_step, 0))
    :forward => session.wind_to(session.frame + frames_per_step)
    :help => @is_open = true
  }
}

pub view Help() {
  if not @is_open { return }

  <dialog.Dialog aria-label="Help" on.close={@is_open = false}>
    // With the focus on Close, a small screen would open at the end of the sheet.
    <h2 tabindex="-1" autofocus>"How it works"</h2>
    <p>
      <b>"Drag a ladder"</b>
      " to guide it, with its ends kept on the wall and the floor. Its chalks draw dashed ellipses, and its faint copies crowd against a curve called the astroid."
    </p>
    <p>
      <b>"Kick it or let it go,"</b>
      " and it obeys gravity and friction instead. Now the chalks draw solid lines."
    </p>
    <p>
      <b>"Choose the kick's strength"</b>
      " with the slider under Kick. A kick shoves each foot for a quarter of a second, with up to that share of its own ladder's weight, paint included. A gentle one may move nothing. The slider only sets the next kick, so you can kick gently, wind to another moment, and kick harder."
    </p>
    <p>
      <b>"Tap a rung"</b>
      " to fix chalk or hang paint there, and tap a wall or the floor to make it icy or rough. A hinge keeps its bend in your hand, and swings loose when you let go."
    </p>
    <p>
      <b>"Keep a fall"</b>
      " to compare the next one with it. You can keep six. Each is drawn in thin lines of its own color while it's ticked, and has its figures in the Kept falls table, which you can copy for a spreadsheet. Replay sets one up and plays it again. Wipe and the lessons only untick them, and Remove takes one away."
    </p>
    <shortcuts.Sheet commands={commands}/>
    <footer><button on.click={@is_open = false}>"Close"</button></footer>
  </dialog.Dialog>
}
