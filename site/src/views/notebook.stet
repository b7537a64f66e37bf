// Measurements of the selected ladder, one card for each of the page's rules.
import fields
import vectors { vec2 }
import extra/data_table
import ../rules/contact { friction_limit }
import ../rules/ideal { Curve }
import ../rules/motion { Touch }
import ../rules/scene { Rung }
import ../rules/sketch
import ../state/session
import ./words

pub view Notebook() {
  whose = if session.ladders.size > 1 { " of ladder {words.letter(session.selected)}" } else { "" }

  <div class="notebook">
    <section class="foot">
      <h2>
        "The foot{whose} "
        <small>
          if session.is_free { "at {words.time(session.frame)}" } else { "if it's let go" }
        </small>
      </h2>
      <p class="law">"It slips only when the sideways force is more than friction can give."</p>
      <div class="reading">
        if session.diagram.posture == :jolted {
          <p class="blank">"A jolt! It's over too quickly to measure."</p>
        } else if session.diagram.touch(:foot, :floor) is some(touch) {
          <Grip touch={touch} lies_flat={session.diagram.posture == :flat}/>
        } else {
          <p class="blank">"The foot is off the floor."</p>
        }
      </div>
    </section>
    <section class="wall">
      <h2>"The wall{whose}"</h2>
      <p class="law">"It can only push. Where it would have to pull, the ladder leaves."</p>
      <WallChart/>
    </section>
    <section class="chalks">
      <h2>"The chalk{whose}"</h2>
      <ChalkTable/>
    </section>
  </div>
}

view Grip(touch: Touch, lies_flat: Bool) {
  reaction = touch.reaction
  limit = friction_limit(reaction.roughness, reaction.push)
  used = if limit > 0.0 { reaction.sideways.abs() / limit } else { 0.0 }

  <dl>
    <div><dt>"The floor pushes up"</dt><dd>{words.newtons(reaction.push)}</dd></div>
    <div><dt>"So friction can give"</dt><dd>{words.newtons(limit)}</dd></div>
    <div><dt>"It is giving"</dt><dd>{words.newtons(reaction.sideways.abs())}</dd></div>
  </dl>
  <div class="gauge" aria-hidden="true">
    <div style.width="{(used * 100.0).round_to(1)}%"></div>
  </div>
  <p>
    match (touch.is_sliding(), limit > 0.0 and not lies_flat) {
      (true, true) => "That isn't enough to stop it, so it slips."
      (true, false) => "It slips, with no friction to stop it."
      (false, true) => "It holds, on {words.percent(used)} of its grip."
      (false, false) => "It needs no friction to stay put."
    }
  </p>
}

// The chart's plot, in its own units.
const plot_width = 3000.0
const plot_height = 900.0

view WallChart() {
  live pushes = session.board.fall?.flights[session.selected].wall_pushes else []

  if @pushes.size < 2 {
    <p class="blank">"Kick the ladder or let it go, and the wall's push is plotted here."</p>
    return
  }

  last = @pushes.size - 1
  peak = @pushes.filter_map(push => push).max() else 0.0
  ceiling = max(peak, 1.0)

  // The line runs straight past a jolt, and the dot waits before it.
  spots = List.filled_by(min(session.frame, last) + 1, i => i).filter_map(i => {
    vec2(F64(i) / F64(last) * plot_width, -(try @pushes[i]) / ceiling * plot_height)
  })

  <svg
    viewBox="-520 -1000 3600 1230"
    role="img"
    aria-label="The wall's push, which peaks at {words.newtons(peak)}"
  >
    <path class="area" d="{sketch.line(spots)}V0H0Z"/>
    <path class="axes" d="M0 {-plot_height}V0H{plot_width}"/>
    <path class="pushes" d={sketch.line(spots)}/>
    if spots.last() is some(tip) { <circle cx={tip.x} cy={tip.y} r="36"/> }
    <text x="-70" y={40.0 - plot_height}>{words.newtons(ceiling)}</text>
    <text x="-70" y="40">"0"</text>
    <text x={plot_width} y="190">{words.time(last)}</text>
  </svg>
}

data ChalkRow { rung: Rung, curve: Text, astray: Text }
ChalkRow is fields.Fields

table describe(curve: Curve) -> Text {
  :line                  => "Straight line"
  :circle(radius)        => "Circle, r = {words.meters(radius)}"
  :ellipse(major, minor) => "Ellipse, {major.to_fixed(2)} × {words.meters(minor)}"
}

fn chalk_row(rung: Rung) -> ChalkRow {
  chalk = session.shots[session.selected].pose.at(rung)
  astray = words.meters(ideal.distance_from_curve(session.ladder, rung, chalk))
  ChalkRow { rung, curve: describe(ideal.curve_of(session.ladder, rung)), astray }
}

view ChalkTable() {
  live rows = session.ladder.chalks.keys().sorted().map(chalk_row)
  live columns = [
    data_table.column("rung", "Rung", sortable: false, width: 56),
    data_table.column("curve", "Guided curve", sortable: false),
    data_table.column("astray", "Off it by", sortable: false, width: 84, numeric: true),
  ]
  live table = data_table.table(@rows, row => "{row.rung}", @columns, is_paged: false)

  <data_table.Table
    table={@table}
    label="Chalks"
    empty="There's no chalk on it. Tap a rung to fix some."
    cards={false}
  >
    view cell(row, field) {
      if field == "rung" {
        <span class="dot" style.--hue={words.hue(row.rung)}></span>
      }
      "{@table.cell_text(row, field)}"
    }
  </data_table.Table>
  if @rows.any(row => row.curve.starts_with("Ellipse")) {
    <p class="law">"An ellipse is given by its two half axes."</p>
  }
}
