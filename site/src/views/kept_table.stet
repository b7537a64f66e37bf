// The table of kept falls.
import icons { Icon }
import extra/data_table
import widgets/toasts
import ../rules/shelf { Number }
import ../state/course
import ../state/keeping
import ./rows { Column, Row, as_sheet, rows_of }

pub view KeptFalls() {
  if keeping.shelf.entries.is_empty() { return }

  <section id="kept-falls" class="kept-falls" tabindex="-1" aria-labelledby="kept-title">
    <header>
      <h2 id="kept-title">"Kept falls"</h2>
      <button class="small" on.click={copy_table()}>
        <Icon name={icons.clipboard_copy}/>"Copy table"
      </button>
    </header>
    <KeptTable/>
  </section>
}

action copy_table() {
  skip if running

  if await Clipboard.write(as_sheet(rows_of(keeping.shelf))) {
    toasts.show("The table was copied. Paste it into a spreadsheet.")
  } else {
    toasts.show("This browser wouldn't copy the table.", kind: :error)
  }
}

fn columns() -> List<data_table.Column> {
  [
    data_table.column("name", "Fall", sortable: false),
    data_table.column("setup", "Set-up", sortable: false, cell_class: "wrap"),
  ]
    + Column.all.map(it => {
      data_table.column(it.name, it.heading, sortable: false, numeric: true, has_data: false)
    })
}

view KeptTable() {
  live kept_rows = rows_of(keeping.shelf)
  live table = data_table.table(@kept_rows, row => row.name, columns())

  <data_table.Table table={@table} label="Kept falls">
    view cell(row, field) {
      if Column.from_name(field) is some(column) {
        {row.figures.get(column).map(it => column.unit.with_symbol(it)) else "–"}
      } else if field == "name" {
        <Name row={row}/>
      } else {
        {row.setup}
      }
    }
  </data_table.Table>
}

// A fall's controls are in the row of its first ladder.
view Name(row: Row) {
  number = row.number

  <div class="name kept-{number}">
    <label>
      if row.index == 0 {
        <input
          type="checkbox"
          aria-label="Draw fall {number}"
          checked={keeping.shelf.entries.get(number)?.is_ticked else false}
          on.change={keeping.tick(number, checked)}
        />
      }
      <b>{row.name}</b>
    </label>
    if row.index == 0 {
      <button class="ghost small" aria-label="Replay fall {number}" on.click={replay(number)}>
        <Icon name={icons.play}/>"Replay"
      </button>
      // The next row moves up under the pointer, so half of a double click would remove that too.
      <button
        class="ghost small"
        aria-label="Remove fall {number}"
        on.click={if event.click_count < 2 { keeping.remove(number) }}
      >
        <Icon name={icons.trash_2}/>"Remove"
      </button>
    }
  </div>
}

// The table may be a long way down the page from the board.
fn replay(number: Number) {
  course.replay(number)
  Window.scroll_into_view("board")
}
