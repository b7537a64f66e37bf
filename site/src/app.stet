// The Slipping Ladder. rules/ has the geometry and the physics, state/ has what changes as the
// page is used, and views/ draws it.
import ./views/controls { Controls }
import ./views/stage { Stage }

view Page() {
  <main>
    <header>
      <h1>"The Slipping Ladder"</h1>
    </header>
    <div class="theater">
      <Stage/>
      <Controls/>
    </div>
  </main>
}
