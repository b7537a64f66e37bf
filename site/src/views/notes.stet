// The running commentary, which is written in the empty part of the board.
import ../rules/scene { Ladder, Room, Strength, full_strength }
import ../rules/story { Event }
import ../rules/tale { Line }
import ../state/display
import ../state/session
import ./words

// No more lines than this fit on the board.
const most_lines = 7

pub view Notes() {
  live is_crowded = session.ladders.size > 1
  live lines = session.board.fall.map(fall => tale.lines(fall)) else []

  <div
    class="notes"
    class.starry={display.shows(:star)}
    class.on-left={session.ladders.all(it => it.side == :right)}
    class.on-right={session.ladders.all(it => it.side == :left)}
  >
    if session.is_free {
      <div class="told" data-longest={longest_lines(@lines)}>
        <ol aria-live="polite">
          for Line { ladder, beat } in told_so_far(@lines)
              key "{ladder else 0} {beat.frame} {sentence(beat.event)}" {
            <li class.leaving={beat.event is :left_the_wall(_)}>
              <span class="when">{words.time(beat.frame)}</span>
              <span>
                if @is_crowded and ladder is some(index) { <Name index={index}/> }
                {sentence(beat.event)}
              </span>
            </li>
          }
        </ol>
      </div>
    } else {
      <Forecast/>
    }
  </div>
}

view Name(index: Size) {
  <b class="ladder-{index}">"{words.letter(index)}: "</b>
}

fn told_so_far(lines: [Line]) -> List<Line> {
  told = lines.filter(it => it.beat.frame <= session.frame)
  told[max(0, told.size - most_lines)..]
}

// No moment of the fall needs more room than these would.
fn longest_lines(lines: [Line]) -> Text {
  longest = lines.map(it => sentence(it.beat.event)).sorted_by(line => -line.size)
  longest[..min(longest.size, most_lines)].join("\n")
}

table sentence(event: Event) -> Text {
  :kicked(strength)       => kick_sentence(strength)
  :slipped                => "The foot slips."
  :left_the_wall(leaving) => "It leaves the wall {words.meters(leaving.height)} up, at {words.percent(leaving.share)} of its starting height."
  :returned               => "It falls back on the wall."
  :landed(speed)          => "It hits the floor at {words.speed(speed)}."
  :stood                  => "It stays put."
  :stopped                => "It comes to rest."
  :cut_off                => "It's still moving when the recording ends."
}

fn kick_sentence(strength: Strength) -> Text {
  if strength == full_strength { "A kick!" } else { "A kick, at {strength}% strength!" }
}

view Forecast() {
  index = session.selected
  ladder = session.ladder

  <p class="lead">
    if session.ladders.size > 1 { <Name index={index}/> }
    "Held at {words.angle(ladder.lean)}. "
    match story.forecast(session.shots[index].motion) {
      :stands => "Let go, it would stay put."
      :slips => "Let go, its foot would slip."
      :buckles => "Let go, it would fall."
    }
  </p>
  <p class="need">{need(ladder, session.room)}</p>
  <p class="hint">
    "Drag the ladder to guide it. Tap a wall or the floor to make it icy or rough."
  </p>
}

fn need(ladder: Ladder, room: Room) -> Text {
  least =
    story.least_floor(ladder, room) else return "Even the roughest floor here wouldn't hold it."
  if least == scene.icy { return "It needs no friction from the floor." }
  "It needs a floor with μ ≥ {words.friction(least)}, and this one has {words.friction(room.floor)}."
}
