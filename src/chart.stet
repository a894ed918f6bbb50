// The chart of position against time. Each vehicle is a line of braille dots, which climbs as the
// vehicle does and goes flat where it stands still.
import extra/tui { Frame, Style }
import ./causes { Spot }
import ./driving { Speed, State, mile }
import ./palette
import ./traffic { Run }
import ./units

// The part of a run that's on show.
pub data Window { first_second: Size, seconds: Size, bottom: Int, height: Size }
  where seconds > 0 and height > 0

// A place on the road, which is drawn as a dotted line.
pub data Landmark { name: Text, position: Int }

// How the part of the run after the cursor is drawn.
pub type Future = bright | dim | hidden

pub data Chart {
  run: read Run,
  window: Window,
  cursor: Spot,
  landmarks: List<Landmark> = [],
  trail: List<Spot> = [],
  // A line that the chosen driver might take, from the cursor on.
  plan: List<State> = [],
  future: Future = :dim,
}

// The mileposts are to the left of the plot, and the times are below it.
const gutter = 6

// A braille character has two columns of four dots.
const dots_across = 2
const dots_down = 4
const first_braille = 0x2800
const dot_bits: [[u8; 4]; 2] = [[0x01, 0x02, 0x04, 0x40], [0x08, 0x10, 0x20, 0x80]]

// Lines that are closer than this run together, so then only some of them are drawn.
const dots_between_lines = 4
const seconds_between_vehicles = 3

// Converts times and positions to dots, counted from the top left of the plot.
data Scale { window: Window, columns: Size, rows: Size }

fn Scale.x(self, second: Int) -> Int {
  ((second - @window.first_second) * @columns * dots_across).floor_div(@window.seconds)
}

fn Scale.y(self, position: Int) -> Int {
  height = @rows * dots_down
  height - 1 - ((position - @window.bottom) * height).floor_div(@window.height)
}

fn Scale.column(self, second: Int) -> Int { @x(second).floor_div(dots_across) }
fn Scale.row(self, position: Int) -> Int { @y(position).floor_div(dots_down) }

// Visits each dot on the line of a vehicle whose track begins at second `start`, with its speed.
fn Scale.each_dot(self, track: [State], start: Size, visit: fn(Size, Size, Speed)) {
  from = max(@window.first_second - start, 0)
  to = min(@window.first_second + @window.seconds - start, track.size - 1)
  for at in from..to {
    (x, y) = (@x(start + at), @y(track[at].position))
    (across, up) = (@x(start + at + 1) - x, y - @y(track[at + 1].position))
    steps = max(max(across, up), 1)
    for step in 0..steps {
      (dot_x, dot_y) = (x + across * step / steps, y - up * step / steps)
      if 0 <= dot_y < @rows * dots_down { visit(dot_x, dot_y, track[at + 1].speed) }
    }
  }
}

// `slowest` counts every vehicle that passes through the cell, even if its line isn't drawn.
data Cell { dots: u8 = 0, chosen_dots: u8 = 0, plan_dots: u8 = 0, slowest: Speed? = none }

fn dot_bit(x: Size, y: Size) -> u8 { dot_bits[x % dots_across][y % dots_down] }

fn braille(dots: u8) -> Text {
  if dots == 0 { return " " }
  "{Char.of(first_braille + u32(dots)) else never}"
}

fn plot(chart: Chart, scale: Scale) -> List<List<Cell>> {
  var cells = List.filled(scale.rows, List.filled(scale.columns, Cell {}))
  stride = (dots_between_lines * scale.window.seconds).ceil_div(
    seconds_between_vehicles * scale.columns * dots_across
  )
  for driver, track in chart.run.tracks {
    is_drawn = driver % stride == 0
    scale.each_dot(track, 0, (x, y, speed) => {
      edit cell = cells[y / dots_down][x / dots_across]
      cell.slowest = min(cell.slowest else speed, speed)
      if is_drawn { cell.dots |= dot_bit(x, y) }
      if driver == chart.cursor.driver { cell.chosen_dots |= dot_bit(x, y) }
    })
  }

  scale.each_dot(chart.plan, chart.cursor.second, (x, y, _) => {
    cells[y / dots_down][x / dots_across].plan_dots |= dot_bit(x, y)
  })

  cells
}

// The columns and rows that are left for the plot in a frame of this size.
pub fn plot_size(columns: Size, rows: Size) -> (Size, Size) {
  (max(columns - gutter, 0), max(rows - 1, 0))
}

// Draws nothing but the ground if the frame has no room for a plot.
pub fn draw(edit frame: Frame, chart: Chart) {
  for row in 0..frame.rows { frame.put(0, row, " ".repeat(frame.columns), palette.label) }
  (columns, rows) = plot_size(frame.columns, frame.rows)
  if columns == 0 or rows == 0 { return }

  scale = Scale { window: chart.window, columns, rows }
  draw_mileposts(edit frame, scale)
  draw_times(edit frame, scale)
  draw_guides(edit frame, scale, chart)
  draw_lines(edit frame, scale, chart)
  for landmark in chart.landmarks { name_landmark(edit frame, scale, landmark) }
  draw_trail(edit frame, scale, chart)
  draw_cursor(edit frame, scale, chart)
}

// Puts text in the plot, unless it begins outside it.
fn Scale.put(self, edit frame: Frame, column: Int, row: Int, text: Str, style: Style) {
  if 0 <= column < @columns and 0 <= row < @rows { frame.put(gutter + column, row, text, style) }
}

// The first of `choices` that puts ticks at least `apart` cells from each other, or else the last.
fn tick_step(choices: [Int], span: Size, cells: Size, apart: Size) -> Int {
  choices.first_where(step => step * cells >= apart * span) else choices[choices.size - 1]
}

fn draw_mileposts(edit frame: Frame, scale: Scale) {
  for row in 0..scale.rows { frame.put(gutter - 1, row, "│", palette.faint) }
  step = tick_step([mile / 10, mile / 5, mile / 2, mile], scale.window.height, scale.rows, 2)
  top = scale.window.bottom + scale.window.height
  for post in scale.window.bottom.ceil_div(step)..top.ceil_div(step) {
    row = scale.row(post * step)
    frame.put(0, row, units.miles(post * step).pad_start(gutter - 1), palette.label)
    frame.put(gutter - 1, row, "┤", palette.faint)
  }

  frame.put(1, scale.rows, "mile", palette.faint)
}

fn draw_times(edit frame: Frame, scale: Scale) {
  frame.put(gutter - 1, scale.rows, "└" + "─".repeat(scale.columns), palette.faint)
  step = tick_step([10, 15, 30, 60, 120, 300], scale.window.seconds, scale.columns, 8)
  end = scale.window.first_second + scale.window.seconds
  for tick in scale.window.first_second.ceil_div(step)..end.ceil_div(step) {
    label = units.clock(tick * step)
    column = scale.column(tick * step)
    if column + label.size <= scale.columns {
      frame.put(gutter + column, scale.rows, label, palette.label)
    }
  }
}

// The dotted lines for the landmarks and the present moment, which the vehicles are drawn over.
fn draw_guides(edit frame: Frame, scale: Scale, chart: Chart) {
  for landmark in chart.landmarks {
    scale.put(edit frame, 0, scale.row(landmark.position), "┄".repeat(scale.columns), palette.faint)
  }

  column = scale.column(chart.cursor.second)
  for row in 0..scale.rows { scale.put(edit frame, column, row, "┊", palette.faint) }
}

fn name_landmark(edit frame: Frame, scale: Scale, landmark: Landmark) {
  column = scale.columns - tui.display_width(landmark.name)
  scale.put(edit frame, column, scale.row(landmark.position), landmark.name, palette.label)
}

fn draw_lines(edit frame: Frame, scale: Scale, chart: Chart) {
  present = scale.column(chart.cursor.second)
  for row, cells in plot(chart, scale) {
    for column, cell in cells {
      is_future = column > present
      if is_future and chart.future == :hidden { break }
      (dots, style) = cell.look(is_dim: is_future and chart.future == :dim) else continue
      scale.put(edit frame, column, row, braille(dots), style)
    }
  }
}

// A cell has just one color, so it shows only the most important line that passes through it.
fn Cell.look(self, is_dim: Bool) -> (u8, Style)? {
  if @plan_dots != 0 { return (@plan_dots, palette.radio) }
  pace = palette.pace_of(try @slowest)
  style = pace.style(is_dim)
  if @chosen_dots != 0 {
    background = if pace == :stopped { style.color } else { palette.ground }
    return (@chosen_dots, Style { ..palette.chosen, background })
  }

  if @dots != 0 or pace == :stopped { (@dots, style) } else { none }
}

fn draw_trail(edit frame: Frame, scale: Scale, chart: Chart) {
  for link in chart.trail {
    row = scale.row(causes.state_at(chart.run, link).position)
    scale.put(edit frame, scale.column(link.second), row, "◆", palette.trail)
  }
}

// A driver who is off the chart is an arrow at its edge.
fn draw_cursor(edit frame: Frame, scale: Scale, chart: Chart) {
  row = scale.row(causes.state_at(chart.run, chart.cursor).position)
  mark = if row < 0 { "↑" } else if row >= scale.rows { "↓" } else { "●" }
  style = Style { ..palette.chosen, reverse: true }
  scale.put(
    edit frame,
    scale.column(chart.cursor.second),
    row.clamp(0, scale.rows - 1),
    mark,
    style,
  )
}
