import ./levels
import ./traffic { Call, Road, Vehicle }

fn first_run() -> Run { Run.new(levels.all[0].road, none) }

const whole_climb = Window {
  first_second: 0,
  seconds: 251,
  bottom: levels.all[0].foot,
  height: 54_000,
}

fn drawn(chart: Chart, columns: Int = 80, rows: Int = 16) -> Frame {
  var frame = Frame.new((columns, rows))
  draw(edit frame, chart)
  frame
}

test "a steady vehicle is a straight line, between labeled axes" {
  run = Run.new(Road { vehicles: [Vehicle { kind: :car }], start: 0, bump: 0, seconds: 32 }, none)
  window = Window { first_second: 0, seconds: 32, bottom: 0, height: 32 * 550 * 2 }
  landmarks = [Landmark { name: "top", position: 30_000 }]
  chart = Chart { run, window, cursor: Spot { driver: 0, second: 20 }, landmarks }
  expect drawn(chart, 22, 5).text().lines() == [
    "     │┄┄┄┄┄┄┄┄┄┄┊┄┄top",
    "  0.5┤          ┊",
    "     │        ⣀⣀●⠤⠒⠒⠉⠉",
    "  0.0┤⣀⣀⠤⠤⠒⠒⠉⠉  ┊",
    " mile└0:00────────────",
  ]
}

test "a standstill is a solid block, and the lines after the cursor are dim" {
  run = first_run()
  cursor = levels.opening_spot(run)
  styles = drawn(Chart { run, window: whole_climb, cursor })
    .runs()
    .flat_map(row => row.map(part => part.style))
  expect styles.has(palette.Pace.stopped.style()) and palette.Pace.stopped.style().reverse
  expect styles.has(palette.Pace.cruising.style(is_dim: true))
}

test "a replay doesn't give away its future" {
  run = first_run()
  chart = Chart {
    run,
    window: whole_climb,
    cursor: Spot { driver: 3, second: 30 },
    future: :hidden,
  }

  expect drawn(chart).text().lines()[..15].all(line => line.char_count() <= gutter + 9)
}

test "a plan is drawn from the cursor, in the radio's color" {
  run = first_run()
  plan = run.plan(Call { driver: 3, start: 10, speed: 400, seconds: 45 })
  chart = Chart { run, window: whole_climb, cursor: Spot { driver: 3, second: 10 } }
  expect not drawn(chart).runs().any(row => row.any(part => part.style == palette.radio))
  expect drawn(Chart { ..chart, plan })
      .runs()
      .count(row => row.any(part => part.style == palette.radio))
    >= 5
}

test "a driver who is off the chart is an arrow at its edge" {
  run = first_run()
  below = drawn(Chart { run, window: whole_climb, cursor: Spot { driver: 23, second: 0 } })
  expect below.text().lines()[14].contains("↓")
  above = drawn(Chart { run, window: whole_climb, cursor: Spot { driver: 0, second: 250 } })
  expect above.text().lines()[0].contains("↑")
}

test "any part of a run can be drawn at any size" (
  columns: u8,
  rows: u8,
  first: u8,
  span: u8,
  height: u16,
) {
  run = first_run()
  window = Window {
    ..whole_climb,
    first_second: first,
    seconds: Int(span) + 1,
    height: Int(height) + 1000,
  }

  frame = drawn(Chart { run, window, cursor: Spot { driver: 5, second: 50 } }, columns, rows % 50)
  expect frame.columns == columns
}
