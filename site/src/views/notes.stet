// The running commentary, which is written in the empty part of the board.
import ../rules/scene { Ladder, Room, Strength, full_strength }
import ../rules/story { Beat, Event }
import ../state/display
import ../state/session
import ./words

// No more lines than this fit on the board.
const most_lines = 7

pub view Notes() {
  live is_crowded = session.ladders.size > 1
  live tale = whole_tale(@is_crowded)

  <div
    class="notes"
    class.starry={display.shows(:star)}
    class.on-left={session.ladders.all(it => it.side == :right)}
    class.on-right={session.ladders.all(it => it.side == :left)}
  >
    if session.is_free {
      <div class="told" data-longest={longest_lines(@tale)}>
        <ol aria-live="polite">
          for (index, beat) in told_so_far(@tale)
              key "{index} {beat.frame} {sentence(beat.event)}" {
            <li class.parting={beat.event is :parted(_)}>
              <span class="when">{words.time(beat.frame)}</span>
              <span>
                if @is_crowded { <Name index={index}/> } {sentence(beat.event)}
              </span>
            </li>
          }
        </ol>
      </div>
    } else {
      <Forecast/>
    }
  </div>
}

view Name(index: Size) {
  <b class="ladder-{index}">"{words.letter(index)}: "</b>
}

// With several ladders, only the beats that are worth comparing are told.
fn whole_tale(is_crowded: Bool) -> List<(Size, Beat)> {
  fall = session.board.fall else return []
  var told = List<(Size, Beat)>()
  for index, flight in fall.flights {
    for beat in flight.beats {
      is_minor = beat.event is :kicked(_) | :slipped | :returned | :stopped | :cut_off
      if not (is_crowded and is_minor) { told.push((index, beat)) }
    }
  }

  told.sorted_by(it => it.1.frame)
}

fn told_so_far(tale: [(Size, Beat)]) -> List<(Size, Beat)> {
  told = tale.filter(it => it.1.frame <= session.frame)
  told[max(0, told.size - most_lines)..]
}

// No moment of the fall needs more room than these would.
fn longest_lines(tale: [(Size, Beat)]) -> Text {
  lines = tale.map(it => sentence(it.1.event)).sorted_by(line => -line.size)
  lines[..min(lines.size, most_lines)].join("\n")
}

table sentence(event: Event) -> Text {
  :kicked(strength) => kick_sentence(strength)
  :slipped          => "The foot slips."
  :parted(parting)  => "It leaves the wall {words.meters(parting.height)} up, at {words.percent(parting.share)} of its starting height."
  :returned         => "It falls back on the wall."
  :landed(speed)    => "It hits the floor at {words.speed(speed)}."
  :stood            => "It stays put."
  :stopped          => "It comes to rest."
  :cut_off          => "It's still moving when the recording ends."
}

fn kick_sentence(strength: Strength) -> Text {
  if strength == full_strength { "A kick!" } else { "A kick, at {strength}% strength!" }
}

view Forecast() {
  index = session.selected
  ladder = session.ladder

  <p class="lead">
    if session.ladders.size > 1 { <Name index={index}/> }
    "Held at {words.angle(ladder.lean)}. "
    match story.forecast(session.shots[index].motion) {
      :stands => "Let go, it would stay put."
      :slips => "Let go, its foot would slip."
      :buckles => "Let go, it would fall."
    }
  </p>
  <p class="need">{need(ladder, session.room)}</p>
  <p class="hint">
    "Drag the ladder to guide it. Tap a wall or the floor to make it icy or rough."
  </p>
}

fn need(ladder: Ladder, room: Room) -> Text {
  least =
    story.least_floor(ladder, room) else return "Even the roughest floor here wouldn't hold it."
  if least == scene.icy { return "It needs no friction from the floor." }
  "It needs a floor with μ ≥ {words.friction(least)}, and this one has {words.friction(room.floor)}."
}
