// The Slipping Ladder. rules/ has the geometry and the physics, state/ has what changes as the
// page is used, and views/ draws it.
import icons { Icon }
import widgets/shortcuts
import widgets/toasts
import widgets/tooltips
import ./state/changes  // Nothing calls it, but its tasks save the board.
import ./state/sound
import ./views/controls { Controls }
import ./views/help
import ./views/kept_table { KeptFalls }
import ./views/lessons { LessonPicker, Prompt }
import ./views/notebook { Notebook }
import ./views/notes { Notes }
import ./views/setup { Setup }
import ./views/stage { Stage }
import ./views/tray { Tray }

view Page() {
  var listener = shortcuts.Listener()

  <main
    on.keydown={if @listener.press(event, help.commands) is some(shortcut) { help.run(shortcut) }}
  >
    <header>
      <h1>"The Slipping Ladder"</h1>
      <LessonPicker/>
      <div class="corner">
        <button
          class="icon ghost"
          aria-label="Sound"
          data-tip="Sound"
          aria-pressed={sound.is_on}
          on.click={sound.toggle()}
        >
          <Icon name={if sound.is_on { icons.volume_2 } else { icons.volume_x }}/>
        </button>
        <button class="icon ghost" aria-label="Help" data-tip="Help" on.click={help.run(:help)}>
          <Icon name={icons.circle_question_mark}/>
        </button>
      </div>
    </header>
    <div class="theater">
      <Prompt/>
      <Stage/>
      <Controls/>
      <Notes/>
      <Tray/>
    </div>
    <Setup/>
    <KeptFalls/>
    <Notebook/>
    <help.Help/>
    <tooltips.Tooltips/>
    <toasts.ToastList/>
  </main>
}
