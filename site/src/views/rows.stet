// What the table of kept falls says of each ladder.
import fields
import ../rules/film { Kick, seconds }
import ../rules/ideal
import ../rules/kept { Kept, Outcome }
import ../rules/scene { Ladder, Room, Surface, full_strength }
import ../rules/shelf { Number, Shelf }
import ./words { Unit }

// The columns that hold figures.
pub table Column | heading: Str      | unit: Unit {
  lean           | "Lean"            | :degrees
  start          | "Starting height" | :meters
  leaving_time   | "Leaves wall at"  | :seconds
  leaving_height | "Leaving height"  | :meters
  leaving_share  | "Share of start"  | :percent
  landing_time   | "Hits floor at"   | :seconds
  landing_speed  | "Landing speed"   | :meters_a_second
}

// `index` is the ladder's place in its fall, and `figures` has only those of what happened, each
// in its column's unit.
pub data Row {
  number: Number,
  index: Size,
  name: Text,
  setup: Text,
  figures: Map<Column, F64> = Map(),
}

pub Row is fields.Fields { skip figures }

pub fn rows_of(shelf: Shelf) -> List<Row> {
  var rows = List<Row>()
  for number in shelf.numbers() {
    fall = shelf.entries[number].fall
    for index, ladder in fall.scene.ladders {
      rows.push(Row {
        number,
        index,
        name: name(number, fall, index),
        setup: setup(fall, index),
        figures: figures(ladder, fall.outcomes[index]),
      })
    }
  }

  rows
}

// The table as a spreadsheet takes it, with the units in the headings. No cell has a tab or a line
// break in it, so none needs quotes.
pub fn as_sheet(rows: [Row]) -> Text {
  headings: List<Text> =
    ["Fall", "Set-up"] + Column.all.map(it => "{it.heading} ({it.unit.symbol})")
  lines = rows.map(row => [row.name, row.setup] + Column.all.map(it => bare(row, it)))
  ([headings] + lines).map(cells => cells.join("\t")).join("\n")
}

fn bare(row: Row, column: Column) -> Text {
  column.unit.number(row.figures.get(column) else return "")
}

pub fn name(number: Number, fall: Kept, index: Size) -> Text {
  if fall.scene.ladders.size > 1 { "{number}{words.letter(index)}" } else { "{number}" }
}

fn figures(ladder: Ladder, outcome: Outcome) -> Map<Column, F64> {
  var found = Map<Column, F64>()
  found[:lean] = ideal.degrees(ladder.lean)
  found[:start] = ideal.pose_at(ladder, ladder.lean).top.y
  if outcome.leaving is some(leaving) {
    found[:leaving_time] = seconds(leaving.frame)
    found[:leaving_height] = leaving.height
    found[:leaving_share] = leaving.share * 100.0
  }

  if outcome.landing is some(landing) {
    found[:landing_time] = seconds(landing.frame)
    found[:landing_speed] = landing.speed
  }

  found
}

fn setup(fall: Kept, index: Size) -> Text {
  ladder = fall.scene.ladders[index]
  kind = if ladder.is_hinged { "Hinged, bend {ladder.bend}°" } else { "Plain" }
  build = "{kind}, {words.meters(ladder.meters())}, {ladder.side.name} wall, {cans(ladder)}"
  ending = if fall.outcomes[index].stays_put { ", stays put" } else { "" }
  "{build}; friction: {frictions(fall.scene.room)}; {release(fall.kicks)}{ending}"
}

fn cans(ladder: Ladder) -> Text {
  places = listed(ladder.cans.keys().sorted().map(words.rung_name))
  match ladder.cans.size {
    0 => "no cans"
    1 => "one {ladder.can_mass} kg can on {places}"
    else => "{ladder.can_mass} kg cans on {places}"
  }
}

fn frictions(room: Room) -> Text {
  Surface.all.map(it => "{it.label.lower_ascii()} {words.friction(room.roughness(it))}").join(", ")
}

fn release(kicks: [Kick]) -> Text {
  first = kicks.first() else return "let go"
  kicked = "kicked at {listed(kicks.map(moment))}"
  if first.frame == 0 { kicked } else { "let go and then {kicked}" }
}

fn moment(kick: Kick) -> Text {
  time = words.time(kick.frame)
  if kick.strength == full_strength { time } else { "{time} ({kick.strength}% strength)" }
}

fn listed(items: [Text]) -> Text {
  if items.size < 2 { return items.join("") }
  "{items[..items.size - 1].join(", ")} and {items[items.size - 1]}"
}
