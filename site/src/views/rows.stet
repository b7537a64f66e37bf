// What the table of kept falls says of each ladder.
import fields
import ../rules/film { Kick }
import ../rules/ideal
import ../rules/kept { Kept, Outcome }
import ../rules/scene { Ladder, Room, Surface, full_strength }
import ../rules/shelf { Number, Shelf }
import ./words

pub table Figure | heading: Str      | unit: Str {
  lean           | "Lean"            | "°"
  start          | "Starting height" | "m"
  leaving_time   | "Leaves wall at"  | "s"
  leaving_height | "Leaving height"  | "m"
  leaving_share  | "Share of start"  | "%"
  landing_time   | "Hits floor at"   | "s"
  landing_speed  | "Landing speed"   | "m/s"
}

// `index` is the ladder's place in its fall, and `figures` has only those of what happened.
pub data Row {
  number: Number,
  index: Size,
  name: Text,
  setup: Text,
  figures: Map<Figure, Text> = Map(),
}

pub Row is fields.Fields { skip figures }

pub fn rows_of(shelf: Shelf) -> List<Row> {
  var rows = List<Row>()
  for number in shelf.numbers() {
    fall = shelf.entries[number].fall
    for index, ladder in fall.scene.ladders {
      rows.push(Row {
        number,
        index,
        name: name(number, fall, index),
        setup: setup(fall, index),
        figures: figures(ladder, fall.outcomes[index]),
      })
    }
  }

  rows
}

// The table as a spreadsheet takes it, with the units in the headings. No cell has a tab or a line
// break in it, so none needs quotes.
pub fn as_sheet(rows: [Row]) -> Text {
  headings: List<Text> = ["Fall", "Set-up"] + Figure.all.map(it => "{it.heading} ({it.unit})")
  lines = rows.map(row => [row.name, row.setup] + Figure.all.map(it => bare(row, it)))
  ([headings] + lines).map(cells => cells.join("\t")).join("\n")
}

fn bare(row: Row, figure: Figure) -> Text {
  shown = row.figures.get(figure) else return ""
  number = shown.strip_suffix(figure.unit) else panic("a figure ends with its unit")
  number.trim()
}

pub fn name(number: Number, fall: Kept, index: Size) -> Text {
  if fall.scene.ladders.size > 1 { "{number}{words.letter(index)}" } else { "{number}" }
}

fn figures(ladder: Ladder, outcome: Outcome) -> Map<Figure, Text> {
  var found = Map<Figure, Text>()
  found[:lean] = words.angle(ladder.lean)
  found[:start] = words.meters(ideal.pose_at(ladder, ladder.lean).top.y)
  if outcome.leaving is some(leaving) {
    found[:leaving_time] = words.time(leaving.frame)
    found[:leaving_height] = words.meters(leaving.height)
    found[:leaving_share] = words.percent(leaving.share)
  }

  if outcome.landing is some(landing) {
    found[:landing_time] = words.time(landing.frame)
    found[:landing_speed] = words.speed(landing.speed)
  }

  found
}

fn setup(fall: Kept, index: Size) -> Text {
  ladder = fall.scene.ladders[index]
  kind = if ladder.is_hinged { "Hinged, bend {ladder.bend}°" } else { "Plain" }
  build = "{kind}, {words.meters(ladder.meters())}, {ladder.side.name} wall, {cans(ladder)}"
  ending = if fall.outcomes[index].stays_put { ", stays put" } else { "" }
  "{build}; friction: {frictions(fall.scene.room)}; {release(fall.kicks)}{ending}"
}

fn cans(ladder: Ladder) -> Text {
  places = listed(ladder.cans.keys().sorted().map(words.rung_name))
  match ladder.cans.size {
    0 => "no cans"
    1 => "one {ladder.can_mass} kg can on {places}"
    else => "{ladder.can_mass} kg cans on {places}"
  }
}

fn frictions(room: Room) -> Text {
  Surface.all.map(it => "{it.label.lower_ascii()} {words.friction(room.roughness(it))}").join(", ")
}

fn release(kicks: [Kick]) -> Text {
  first = kicks.first() else return "let go"
  kicked = "kicked at {listed(kicks.map(moment))}"
  if first.frame == 0 { kicked } else { "let go and then {kicked}" }
}

fn moment(kick: Kick) -> Text {
  time = words.time(kick.frame)
  if kick.strength == full_strength { time } else { "{time} ({kick.strength}% strength)" }
}

fn listed(items: [Text]) -> Text {
  if items.size < 2 { return items.join("") }
  "{items[..items.size - 1].join(", ")} and {items[items.size - 1]}"
}
