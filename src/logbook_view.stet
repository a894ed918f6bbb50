// What the logbook's dialog shows, and what its keys do.
import extra/term_ui as ui
import extra/tui { Style }
import ./game { Game }
import ./key_bar
import ./logbook { Logbook }
import ./levels
import ./score
import ./units
import ./words

// The dialog is as large as it can be without covering the level's stars and target.
pub const width: ui.Length = :fixed(80)
pub const height: ui.Length = :percent(84)

// The widths add up to what the dialog has room for.
table Column | title: Str | width: Size | align: ui.Align {
  number     | "No."      | 4           | :right
  driver     | "Driver"   | 10          | :left
  start      | "Start"    | 5           | :right
  speed      | "Speed"    | 6           | :right
  length     | "For"      | 5           | :right
  cost       | "Cost"     | 4           | :right
  result     | "Result"   | 19          | :left
  summit     | "Summit"   | 6           | :right
  stars      | "Stars"    | 8           | :left
}

pub fn show(edit game: Game, selected: Size, is_refused: Bool) {
  costs = game.level().star_costs
  ui.column(() => {
    ui.label(words.no_call_outcome(game))
    ui.label(
      "Two stars for a win that costs {costs.two} or less, and three for {costs.three} or less."
    )
  })

  if game.logbook().entries.is_empty() {
    ui.label("The logbook is empty. Each call is entered when its replay finishes.")
    ui.spacer()
    return key_bar.show([("esc", "close")])
  }

  ui.column(() => {
    chosen = show_entries(game.logbook(), selected)
    if chosen != selected { game.select_entry(chosen) }

    // This row is there even when it's blank, so that the table doesn't change size.
    ui.label(if is_refused { words.best_call_stays } else { "" }, style: Style { color: :yellow })
    key_bar.show([
      ("↑↓ pgup pgdn", "choose"),
      ("enter", "put it on the chart"),
      ("d", "delete"),
      ("esc", "close"),
    ])

    if ui.is_pressed(:enter) { game.chart_entry(chosen) }
    if ui.is_pressed(:char('d')) { game.delete_entry(chosen) }
  })
}

// Returns the position of the entry that's selected, which a key may have changed.
fn show_entries(logbook: Logbook, selected: Size) -> Size {
  columns = Column.all.map(column => {
    ui.TableColumn { title: column.title, width: :fixed(column.width), align: column.align }
  })

  ui.table_list("entries", columns, logbook.entries.size, selected, (at, across) => {
    column = Column.all[across]
    ui.label(cell(logbook, at, column), align: column.align)
  })
}

fn cell(logbook: Logbook, at: Size, column: Column) -> Text {
  entry = logbook.entries[at]
  (call, outcome) = (entry.call, entry.outcome)
  match column {
    :number => "{at + 1}"
    :driver => words.driver_name(call.driver)
    :start => units.clock(call.start)
    :speed => units.speed(call.speed)
    :length => "{call.seconds} s"
    :cost => "{score.cost(call)}"
    :result if outcome.stopped > 0 => "{outcome.stopped} stopped"
    :result => "slowest {units.speed(outcome.slowest)}"
    :summit => if outcome.finish is some(second) { units.clock(second) } else { "never" }
    :stars => {
      stars = words.star_row(entry.stars(levels.all[logbook.level_index].star_costs))
      if logbook.best() == at { "{stars} best" } else { stars }
    }
  }
}
