// The road as it looks from the side at one moment, with the chosen driver in the middle.
import extra/tui { Frame, Style }
import ./causes { Spot }
import ./driving { Kind }
import ./palette
import ./traffic { Run }

pub const rows = 2

// Even a car takes up a column at this scale, with the gap in front of it.
const column_length = 160
const dash_columns = 4

table picture(kind: Kind) -> Str {
  :car                       => "▄"
  :empty                     => "▂▂▙"
  :loaded                    => "██▙"
  :eggs or :glass or :horses => "▒▒▙"
}

// `bump` is none while the player doesn't know of it.
pub fn draw(edit frame: Frame, run: Run, cursor: Spot, bump: Int?) {
  first_column = causes.state_at(run, cursor).position.floor_div(column_length) - frame.columns / 2
  for column in 0..frame.columns {
    is_dash = (first_column + column).floor_mod(2 * dash_columns) < dash_columns
    frame.put(column, 0, " ", palette.faint)
    frame.put(column, 1, if is_dash { "▔" } else { " " }, palette.faint)
  }

  for driver, track in run.tracks {
    state = track[cursor.second]
    front = state.position.floor_div(column_length) - first_column
    shape = picture(run.road.vehicles[driver].kind)
    style = Style { ..palette.pace_of(state.speed).style(), reverse: false }
    frame.put(front + 1 - shape.char_count(), 0, shape, style)
  }

  frame.put(frame.columns / 2 - 1, 1, " ↑ ", palette.chosen)
  if bump is some(position) {
    frame.put(position.floor_div(column_length) - first_column, 1, "▲", palette.trail)
  }
}
