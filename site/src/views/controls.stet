// The buttons under the board, and the timeline of the free run.
import icons { Icon }
import ../rules/scene { full_strength, gentlest }
import ../rules/shelf { Verdict }
import ../state/keeping
import ../state/session
import ../state/tour
import ./inputs { Slider }
import ./words

pub view Controls() {
  <div class="controls">
    <div class="actions">
      <button class="primary" on.click={session.kick()}>
        <Icon name={icons.footprints}/>"Kick"
      </button>
      <button on.click={session.let_go()}><Icon name={icons.arrow_down_to_line}/>"Let go"</button>
      <button disabled={tour.is_running} on.click={tour.start()}>
        <Icon name={icons.hand}/>"Guide"
      </button>
      <button disabled={not session.is_free} on.click={session.stand_up()}>
        <Icon name={icons.rotate_ccw}/>"Stand up"
      </button>
      <button class="ghost" on.click={session.wipe()}><Icon name={icons.eraser}/>"Wipe"</button>
    </div>
    <Timeline/>
    <KickStrength/>
    <Keep/>
  </div>
}

view KickStrength() {
  <div class="strength">
    <Slider
      label="Kick strength"
      low={gentlest}
      high={full_strength}
      at={session.kick_strength}
      shown="{session.kick_strength}%"
      on.slide={session.set_kick_strength(value)}
    />
  </div>
}

view Keep() {
  <div class="keep">
    <button
      class="small"
      aria-describedby="keep-verdict"
      disabled={keeping.verdict is not :room_at(_)}
      on.click={keeping.keep()}
    >
      <Icon name={icons.pin}/>"Keep"
    </button>
    <p>
      <span id="keep-verdict" role="status">{explain(keeping.verdict)}</span>
      if not keeping.shelf.entries.is_empty() {
        <button class="link" on.click={show_kept_falls()}>"See the kept falls"</button>
      }
    </p>
  </div>
}

table explain(verdict: Verdict) -> Text {
  :room_at(number)      => "Keep this as fall {number}, to compare it."
  :no_fall              => "There's no fall to keep yet."
  :already_kept(number) => "This is already kept as fall {number}."
  :full                 => "Six are kept. Remove one first."
}

fn show_kept_falls() {
  Window.focus("kept-falls")
  Window.scroll_to("kept-falls")
}

view Timeline() {
  is_blank = session.board.fall is none

  <div class="timeline">
    <button
      class="icon ghost"
      aria-label={if session.is_playing { "Pause" } else { "Play" }}
      disabled={is_blank}
      on.click={session.play_or_pause()}
    >
      <Icon name={if session.is_playing { icons.pause } else { icons.play }}/>
    </button>
    <input
      type="range"
      aria-label="Time"
      aria-valuetext={words.time(session.frame)}
      min="0"
      max={session.last_frame}
      disabled={is_blank}
      value={session.frame}
      on.input={session.wind_to(value)}
    />
    <span class="clock number">{words.time(session.frame)}</span>
    <button class="ghost" aria-pressed={session.is_slow} on.click={session.toggle_slow()}>
      <Icon name={icons.snail}/>"Slow"
    </button>
  </div>
}
