// The buttons under the board.
import icons { Icon }
import ../state/session

pub view Controls() {
  <div class="controls">
    <button disabled={session.tour.running} on.click={session.tour()}>
      <Icon name={icons.hand}/>"Guide"
    </button>
    <button class="ghost" on.click={session.wipe()}><Icon name={icons.eraser}/>"Wipe"</button>
  </div>
}
