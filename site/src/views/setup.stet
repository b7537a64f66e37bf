// The panel beside the board, in which the ladders and the surfaces are set up.
import icons { Icon }
import widgets/tabs
import ../rules/scene { Rung, Surface, icy, max_ladders, rough, roughest, top_rung, upright }
import ../state/session
import ../state/workshop { Fitting }
import ./inputs { Choice, Slider }
import ./words

pub view Setup() {
  <aside aria-label="Set-up">
    <section>
      <LadderTabs/>
      <tabs.Panel id="ladders" class="fields">
        <Build/>
        <Fittings/>
      </tabs.Panel>
    </section>
    <section class="fields">
      for surface in Surface.all { <Finish surface={surface}/> }
    </section>
  </aside>
}

view LadderTabs() {
  count = session.ladders.size

  <div class="heading">
    <tabs.Tabs
      id="ladders"
      aria-label="Ladders"
      items={List.filled_by(count, i => Size(i))}
      selected={session.selected}
      on.select={session.select(value)}
    >
      view label(index) {
        <span class="swatch ladder-{index}"></span>
        if count < max_ladders { "Ladder " } else { <span class="sr-only">"Ladder "</span> }
        {words.letter(index)}
      }
    </tabs.Tabs>
    <button
      class="icon ghost small"
      aria-label="Add a ladder"
      data-tip="Add a ladder"
      disabled={count == max_ladders}
      on.click={workshop.add_ladder()}
    >
      <Icon name={icons.plus}/>
    </button>
    <button
      class="icon ghost small"
      aria-label="Remove this ladder"
      data-tip="Remove this ladder"
      disabled={count == 1}
      on.click={workshop.remove_ladder()}
    >
      <Icon name={icons.trash_2}/>
    </button>
  </div>
}

view Build() {
  ladder = session.ladder

  <div class="spread">
    <div class="segmented" role="group" aria-label="Kind">
      <Choice is_on={not ladder.is_hinged} on.pick={workshop.change(it => it.is_hinged = false)}>
        "Plain"
      </Choice>
      <Choice is_on={ladder.is_hinged} on.pick={workshop.change(it => it.is_hinged = true)}>
        "Hinged"
      </Choice>
    </div>
    <div class="segmented" role="group" aria-label="Wall">
      <Choice is_on={ladder.side == :left} on.pick={workshop.change(it => it.side = :left)}>
        "Left"
      </Choice>
      <Choice is_on={ladder.side == :right} on.pick={workshop.change(it => it.side = :right)}>
        "Right"
      </Choice>
    </div>
  </div>
  <Slider
    label="Lean"
    low={0}
    high={upright}
    at={ladder.lean}
    shown={words.angle(ladder.lean)}
    on.slide={session.guide(session.selected, value)}
  />
  <Slider
    label="Length"
    low={250}
    high={450}
    at={ladder.length}
    shown={words.meters(ladder.meters())}
    on.slide={workshop.change(it => it.length = value)}
  />
  if ladder.is_hinged {
    <Slider
      label="Bend"
      low={10}
      high={90}
      at={ladder.bend}
      shown="{ladder.bend}°"
      on.slide={workshop.change(it => it.bend = value)}
    />
  }
}

view Fittings() {
  ladder = session.ladder

  <Rungs fitting={:chalk} fitted={ladder.chalks}/>
  <Rungs fitting={:paint} fitted={ladder.cans}/>
  <Slider
    label="Each can"
    low={2}
    high={40}
    at={ladder.can_mass}
    shown="{ladder.can_mass} kg"
    on.slide={workshop.change(it => it.can_mass = value)}
  />
}

view Rungs(fitting: Fitting, fitted: Set<Rung>) {
  <div class="rungs {fitting.name}">
    <span>{fitting.label} <small>" from foot to top"</small></span>
    for rung in 0..=top_rung {
      <button
        class="plain"
        style.--hue={words.hue(rung)}
        aria-label="{fitting.label} on {words.rung_name(rung)}"
        aria-pressed={fitted.has(rung)}
        on.click={workshop.toggle_fitting(session.selected, rung, fitting)}
      >
        {rung}
      </button>
    }
  </div>
}

view Finish(surface: Surface) {
  roughness = session.room.roughness(surface)

  <div class="finish">
    <div class="spread">
      <span>{surface.label}</span>
      <div class="segmented">
        <Choice
          is_on={roughness == icy}
          aria-label="{surface.label} icy"
          on.pick={workshop.set_roughness(surface, icy)}
        >
          "Icy"
        </Choice>
        <Choice
          is_on={roughness >= rough}
          aria-label="{surface.label} rough"
          on.pick={workshop.set_roughness(surface, rough)}
        >
          "Rough"
        </Choice>
      </div>
    </div>
    <Slider
      label="Friction"
      name="{surface.label} friction"
      low={icy}
      high={roughest}
      at={roughness}
      shown={words.friction(roughness)}
      on.slide={workshop.set_roughness(surface, value)}
    />
  </div>
}
