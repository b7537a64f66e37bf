// The Slipping Ladder. rules/ has the geometry and the physics, state/ has what changes as the
// page is used, and views/ draws it.
import widgets/toasts
import widgets/tooltips
import ./views/controls { Controls }
import ./views/lessons { LessonPicker, Prompt }
import ./views/notebook { Notebook }
import ./views/notes { Notes }
import ./views/setup { Setup }
import ./views/stage { Stage }
import ./views/tray { Tray }

view Page() {
  <main>
    <header>
      <h1>"The Slipping Ladder"</h1>
      <LessonPicker/>
    </header>
    <div class="theater">
      <Prompt/>
      <Stage/>
      <Controls/>
      <Notes/>
      <Tray/>
    </div>
    <Setup/>
    <Notebook/>
    <tooltips.Tooltips/>
    <toasts.ToastList/>
  </main>
}
