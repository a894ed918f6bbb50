// The table of a logbook's entries.
import extra/term_ui as ui
import ./logbook { Logbook }
import ./levels
import ./score
import ./units
import ./words

// The widths add up to what a dialog of 80 columns has room for.
table Column | title: Str | width: Size | align: ui.Align {
  number     | "No."      | 4           | :right
  driver     | "Driver"   | 10          | :left
  start      | "Start"    | 5           | :right
  speed      | "Speed"    | 6           | :right
  length     | "For"      | 5           | :right
  cost       | "Cost"     | 4           | :right
  worst      | "Result"   | 19          | :left
  summit     | "Summit"   | 6           | :right
  stars      | "Stars"    | 8           | :left
}

// Returns the position of the entry that's selected, which a key may have changed.
pub fn show_entries(logbook: Logbook, selected: Size) -> Size {
  columns = Column.all.map(column => {
    ui.TableColumn { title: column.title, width: :fixed(column.width), align: column.align }
  })

  ui.table_list("entries", columns, logbook.entries.size, selected, (at, across) => {
    column = Column.all[across]
    ui.label(cell(logbook, at, column), align: column.align)
  })
}

fn cell(logbook: Logbook, at: Size, column: Column) -> Text {
  entry = logbook.entries[at]
  (call, outcome) = (entry.call, entry.outcome)
  match column {
    :number => "{at + 1}"
    :driver => words.driver_name(call.driver)
    :start => units.clock(call.start)
    :speed => units.speed(call.speed)
    :length => "{call.seconds} s"
    :cost => "{score.cost(call)}"
    :worst if outcome.stopped > 0 => "{outcome.stopped} stopped"
    :worst => "slowest {units.speed(outcome.slowest)}"
    :summit => if outcome.finish is some(second) { units.clock(second) } else { "never" }
    :stars => {
      stars = words.star_row(entry.stars(levels.all[logbook.level_index].star_costs))
      if logbook.best() == at { "{stars} best" } else { stars }
    }
  }
}
