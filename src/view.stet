// What the screen shows, and what each key does.
import extra/term_ui as ui
import extra/tui { Run, Style }
import ./causes { Spot }
import ./chart { Chart, Landmark, Window }
import ./game { Dialog, Game, hint_count }
import ./key_bar
import ./levels
import ./logbook_view
import ./palette { Pace }
import ./roadside
import ./words

pub const frame_time = 40ms

// Following a whole chain takes about this long, however many links it has.
const tracing_time = 4s
const longest_link_time = 120ms

const long_jump = 10

// The close-up gives each second a column, and each row about two trucks at a standstill.
const close_up_row_height = 1100

const bold = Style { bold: true }
const dim = Style { dim: true }
const star_style = Style { color: :yellow, bold: true }

// This runs again after every key or timer, so the game changes only inside a handler.
pub fn show(edit game: Game, is_saving: Bool) {
  show_heading(game, is_saving)
  ui.canvas((edit frame) => chart.draw(edit frame, chart_of(game, frame.columns, frame.rows)))
  ui.canvas(height: :fixed(roadside.rows), (edit frame) => {
    roadside.draw(edit frame, game.run(), game.cursor, game.known_bump())
  })

  ui.label(words.status(game), style: bold)
  ui.label(" {words.story(game)}")
  ui.label(" {words.coaching(game)}", style: Style { color: :yellow })

  if game.draft is not none {
    key_bar.show([
      ("←→", "when"),
      ("↑↓", "who"),
      ("- +", "speed"),
      ("< >", "how long"),
      ("enter", "send"),
      ("esc", "cancel"),
    ])
  } else if game.motion == :replaying {
    key_bar.show([("enter", "skip to the result"), ("z", "zoom"), ("q", "quit")])
  } else {
    key_bar.show([
      ("←→", "time"),
      ("↑↓", "driver"),
      ("t", "trace"),
      ("r", "radio"),
      ("space", "play"),
      ("z", "zoom"),
      ("?", "help"),
      ("q", "quit"),
    ])
  }

  if game.dialog is some(dialog) { return show_dialog(edit game, dialog) }
  handle_keys(edit game)
  if game.motion != :paused and ui.every("motion", tick_time(game)) { game.tick() }
}

fn tick_time(game: Game) -> Duration {
  if game.motion == :tracing and game.trail is some(trail) {
    return min(tracing_time / trail.links.size, longest_link_time)
  }

  frame_time
}

fn show_heading(game: Game, is_saving: Bool) {
  ui.row(() => {
    ui.label(
      " Level {game.level_index + 1} of {levels.all.size}: {game.level().title}",
      style: bold,
    )
    ui.label(" {words.star_row(game.logbook().stars())}", style: star_style)
    ui.spacer()
    show_mark("cause found", game.progress().has_found_cause)
    show_mark("jam dissolved", game.has_won())
  })

  ui.row(() => {
    ui.label(" Target: {words.target_line(game.level().target)}", width: :fill)
    if not is_saving {
      ui.label("not saving ", style: Style { color: :red, bold: true })
    }
  })

  color: tui.Color = if game.motion == :replaying {
    :cyan
  } else if game.verdict() == :dissolved {
    :green
  } else {
    :red
  }

  ui.label(" {words.outcome(game)}", style: Style { color })
  if game.run().call is some(call) { ui.label(" {words.score_line(game, call)}") }
}

fn show_mark(name: Str, is_earned: Bool) {
  if is_earned {
    ui.label("[x] {name} ", style: Style { color: :green, bold: true })
  } else {
    ui.label("[ ] {name} ", style: dim)
  }
}

fn chart_of(game: Game, columns: Size, rows: Size) -> Chart {
  var landmarks: List<Landmark> = [
    Landmark { name: "summit", position: game.level().target.summit },
  ]
  if game.known_bump() is some(position) { landmarks.push(Landmark { name: "bump", position }) }

  trail: List<Spot> = if game.trail is some(found) { found.followed() } else { [] }
  plan = if game.drafted_call() is some(call) { game.run().plan(call) } else { [] }
  window = if game.is_close_up { close_up(game, columns, rows) } else { whole_climb(game.level()) }
  Chart {
    run: game.run(),
    window,
    cursor: game.cursor,
    landmarks,
    trail,
    plan,
    future: future_of(game),
  }
}

// A call is aimed at what's coming, and a replay keeps its ending to itself.
fn future_of(game: Game) -> chart.Future {
  if game.draft is not none { :bright } else if game.motion == :replaying { :hidden } else { :dim }
}

fn whole_climb(level: levels.Level) -> Window {
  climb = level.target.summit - level.foot
  Window {
    first_second: 0,
    seconds: level.road.seconds + 1,
    bottom: level.foot,
    height: climb + climb / 20,
  }
}

// A window that keeps the cursor in the middle.
fn close_up(game: Game, columns: Size, rows: Size) -> Window {
  (plot_columns, plot_rows) = chart.plot_size(columns, rows)
  (seconds, height) = (max(plot_columns, 1), max(plot_rows, 1) * close_up_row_height)
  first_second = max(game.cursor.second - seconds / 2, 0)
  Window { first_second, seconds, bottom: game.state().position - height / 2, height }
}

fn handle_keys(edit game: Game) {
  if ui.is_pressed(:char('z')) { game.is_close_up = not game.is_close_up }
  if ui.is_pressed(:char('q')) { ui.quit() }
  if game.motion == :replaying {
    if ui.is_pressed(:enter) or ui.is_pressed(:char(' ')) { game.finish_replay() }
    return
  }

  if ui.is_pressed(:char('?')) { game.open_help() }
  if ui.is_pressed(:char('h')) { game.open_hints() }
  handle_moves(edit game)
  if game.draft is none { handle_commands(edit game) } else { handle_radio(edit game) }
}

fn handle_moves(edit game: Game) {
  if ui.is_pressed(:left) { game.move_time(-1) }
  if ui.is_pressed(:right) { game.move_time(1) }
  if ui.is_pressed(:char('[')) { game.move_time(-long_jump) }
  if ui.is_pressed(:char(']')) { game.move_time(long_jump) }
  if ui.is_pressed(:home) { game.move_time(-game.run().road.seconds) }
  if ui.is_pressed(:end) { game.move_time(game.run().road.seconds) }
  if ui.is_pressed(:up) { game.move_driver(-1) }
  if ui.is_pressed(:down) { game.move_driver(1) }
  if ui.is_pressed(:page_up) { game.move_driver(-long_jump) }
  if ui.is_pressed(:page_down) { game.move_driver(long_jump) }
}

fn handle_radio(edit game: Game) {
  if ui.is_pressed(:char('-')) { game.adjust_draft(speed_steps: -1) }
  if ui.is_pressed(:char('+')) or ui.is_pressed(:char('=')) { game.adjust_draft(speed_steps: 1) }
  if ui.is_pressed(:char('<')) or ui.is_pressed(:char(',')) { game.adjust_draft(seconds_steps: -1) }
  if ui.is_pressed(:char('>')) or ui.is_pressed(:char('.')) { game.adjust_draft(seconds_steps: 1) }
  if ui.is_pressed(:enter) { game.send_call() }
  if ui.is_pressed(:escape) { game.close_radio() }
}

fn handle_commands(edit game: Game) {
  if ui.is_pressed(:char(' ')) { game.toggle_playing() }
  if ui.is_pressed(:char('t')) { game.follow_cause() }
  if ui.is_pressed(:char('T')) { game.follow_to_origin() }
  if ui.is_pressed(:char('b')) { game.retrace() }
  if ui.is_pressed(:char('r')) { game.open_radio() }
  if ui.is_pressed(:char('l')) { game.open_logbook() }
  if ui.is_pressed(:char('x')) { game.withdraw_call() }
  if ui.is_pressed(:char('n')) { game.change_level(1) }
  if ui.is_pressed(:char('p')) { game.change_level(-1) }
}

fn show_dialog(edit game: Game, dialog: Dialog) {
  is_dismissed = match dialog {
    :briefing => show_box(game.level().title, () => show_briefing(edit game))
    :help => show_box("Keys", () => show_help())
    :hints => show_box("Hints", () => show_hints(edit game))
    :logbook(selected, is_refused) => show_box(
      "Logbook",
      logbook_view.width,
      logbook_view.height,
      () => { logbook_view.show(edit game, selected, is_refused) },
    )
  }

  if is_dismissed { game.close_dialog() }
}

// The frame and the keys that all dialogs share. Returns true if the player asked to close it.
fn show_box(
  take title: Text,
  width: ui.Length = :fixed(68),
  height: ui.Length = :fit,
  show_contents: fn(),
) -> Bool {
  var is_dismissed = false
  ui.dialog(title, title, width, height, gap: 1, () => {
    show_contents()
    is_dismissed = ui.is_pressed(:enter) or ui.is_pressed(:escape) or ui.is_pressed(:char(' '))
    if ui.is_pressed(:char('q')) { ui.quit() }
  })

  is_dismissed
}

fn show_briefing(edit game: Game) {
  ui.text(game.level().briefing)
  ui.text(
    "Each line on the chart is a vehicle climbing the hill as time passes. Where a line goes flat, it's standing still."
  )
  ui.styled_text(Pace.all.map(pace => Run { text: " ⡠⠊ {pace.label} ", style: pace.style() }))
  ui.styled_text([Run { text: "Target: {words.target_line(game.level().target)}.", style: bold }])
  key_bar.show([("enter", "go on"), ("n p", "next or previous level"), ("q", "quit")])
  if ui.is_pressed(:char('n')) { game.change_level(1) }
  if ui.is_pressed(:char('p')) { game.change_level(-1) }
}

const all_keys: [(Str, Str); 13] = [
  ("← →  [ ]", "rewind or go forward by one second, or by ten"),
  ("home end", "go to the start or the end"),
  ("↑ ↓", "pick the driver ahead or behind"),
  ("pgup pgdn", "the same, ten drivers at a time"),
  ("space", "play or pause"),
  ("z", "switch between the whole climb and a close-up"),
  ("t  T", "trace braking to its cause: one link, or all of them"),
  ("b", "go back along the trail"),
  ("r", "radio a driver, or change your call"),
  ("x", "withdraw your call, and see the original jam"),
  ("l", "open the logbook of your calls on this level"),
  ("h", "get a hint"),
  ("n  p", "go to the next or the previous level"),
]

fn show_help() {
  ui.column(
    () => for (keys, action) in all_keys {
      ui.styled_text([
        Run { text: keys.pad_end(11), style: key_bar.key_style },
        Run { text: action },
      ])
    }
  )
  key_bar.show([("enter", "go on"), ("q", "quit")])
}

fn show_hints(edit game: Game) {
  taken = game.progress().hints_taken
  for hint in words.hints(game.level().solution)[..taken] { ui.text(hint) }
  if taken == hint_count { return key_bar.show([("enter", "go on")]) }

  key_bar.show([("enter", "go on"), ("h", "another hint")])
  if ui.is_pressed(:char('h')) { game.take_hint() }
}
