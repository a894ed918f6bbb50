// What the screen shows, and what each key does.
import extra/term_ui as ui
import extra/tui { Run, Style }
import ./causes { Spot }
import ./chart { Chart, Landmark, Window }
import ./game { Dialog, Game, hint_count }
import ./levels
import ./logbook_view
import ./palette { Pace }
import ./roadside
import ./words

const frame_time = 40ms

// Following a whole chain takes about this long, however many links it has.
const tracing_time = 4s
const longest_link_time = 120ms

const long_jump = 10

// The close-up gives each second a column, and each row about two trucks at a standstill.
const close_up_row_height = 1100

const bold = Style { bold: true }
const dim = Style { dim: true }
const star_style = Style { color: :yellow, bold: true }
const key_style = Style { color: :cyan, bold: true }

// This runs again after every key or timer, so the game changes only inside a handler.
pub fn show(edit game: Game, is_saving: Bool) {
  show_heading(game, is_saving)
  ui.canvas((edit frame) => chart.draw(edit frame, chart_of(game, frame.columns, frame.rows)))
  ui.canvas(height: :fixed(roadside.rows), (edit frame) => {
    roadside.draw(edit frame, game.run(), game.cursor, game.known_bump())
  })

  ui.label(words.status(game), style: bold)
  ui.label(" {words.story(game)}")
  ui.label(" {words.coaching(game)}", style: Style { color: :yellow })

  if game.draft is not none {
    show_keys([
      ("←→", "when"),
      ("↑↓", "who"),
      ("- +", "speed"),
      ("< >", "how long"),
      ("enter", "send"),
      ("esc", "cancel"),
    ])
  } else if game.motion == :replaying {
    show_keys([("enter", "skip to the result"), ("z", "zoom"), ("q", "quit")])
  } else {
    show_keys([
      ("←→", "time"),
      ("↑↓", "driver"),
      ("t", "trace"),
      ("r", "radio"),
      ("space", "play"),
      ("z", "zoom"),
      ("?", "help"),
      ("q", "quit"),
    ])
  }

  if game.dialog is some(dialog) { return show_dialog(edit game, dialog) }
  handle_keys(edit game)
  if game.motion != :paused and ui.every("motion", tick_time(game)) { game.tick() }
}

fn tick_time(game: Game) -> Duration {
  if game.motion == :tracing and game.trail is some(trail) {
    return min(tracing_time / trail.links.size, longest_link_time)
  }

  frame_time
}

fn show_heading(game: Game, is_saving: Bool) {
  ui.row(() => {
    ui.label(
      " Level {game.level_index + 1} of {levels.all.size}: {game.level().title}",
      style: bold,
    )
    ui.label(" {words.star_row(game.logbook().stars())}", style: star_style)
    ui.spacer()
    show_mark("cause found", game.progress().has_found_cause)
    show_mark("jam dissolved", game.has_won())
  })

  ui.row(() => {
    ui.label(" Target: {words.target_line(game.level().target)}", width: :fill)
    if not is_saving {
      ui.label("not saving ", style: Style { color: :red, bold: true })
    }
  })

  color: tui.Color = if game.motion == :replaying {
    :cyan
  } else if game.verdict() == :dissolved {
    :green
  } else {
    :red
  }

  ui.label(" {words.outcome(game)}", style: Style { color })
  if game.run().advice is some(call) { ui.label(" {words.score_line(game, call)}") }
}

fn show_mark(name: Str, is_earned: Bool) {
  if is_earned {
    ui.label("[x] {name} ", style: Style { color: :green, bold: true })
  } else {
    ui.label("[ ] {name} ", style: dim)
  }
}

fn chart_of(game: Game, columns: Size, rows: Size) -> Chart {
  var landmarks: List<Landmark> = [
    Landmark { name: "summit", position: game.level().target.summit },
  ]
  if game.known_bump() is some(position) { landmarks.push(Landmark { name: "bump", position }) }

  trail: List<Spot> = if game.trail is some(found) { found.followed() } else { [] }
  plan = if game.drafted_advice() is some(advice) { game.run().plan(advice) } else { [] }
  window = if game.is_close_up { close_up(game, columns, rows) } else { whole_climb(game.level()) }
  Chart {
    run: game.run(),
    window,
    cursor: game.cursor,
    landmarks,
    trail,
    plan,
    future: future_of(game),
  }
}

// A call is aimed at what's coming, and a replay keeps its ending to itself.
fn future_of(game: Game) -> chart.Future {
  if game.draft is not none { :bright } else if game.motion == :replaying { :hidden } else { :dim }
}

fn whole_climb(level: levels.Level) -> Window {
  climb = level.target.summit - level.foot
  Window {
    first_second: 0,
    seconds: level.road.seconds + 1,
    bottom: level.foot,
    height: climb + climb / 20,
  }
}

// A window that keeps the cursor in the middle.
fn close_up(game: Game, columns: Size, rows: Size) -> Window {
  (plot_columns, plot_rows) = chart.plot_size(columns, rows)
  (seconds, height) = (max(plot_columns, 1), max(plot_rows, 1) * close_up_row_height)
  first_second = max(game.cursor.second - seconds / 2, 0)
  Window { first_second, seconds, bottom: game.state().position - height / 2, height }
}

fn show_keys(keys: [(Str, Str)]) {
  var runs = List<Run>()
  for (key, action) in keys {
    runs.push(Run { text: " {key}", style: key_style })
    runs.push(Run { text: " {action} ", style: dim })
  }

  ui.styled_text(runs, wraps: false)
}

fn handle_keys(edit game: Game) {
  if ui.is_pressed(:char('z')) { game.is_close_up = not game.is_close_up }
  if ui.is_pressed(:char('q')) { ui.quit() }
  if game.motion == :replaying {
    if ui.is_pressed(:enter) or ui.is_pressed(:char(' ')) { game.finish_replay() }
    return
  }

  if ui.is_pressed(:char('?')) { game.dialog = :help }
  if ui.is_pressed(:char('h')) { game.open_hints() }
  handle_moves(edit game)
  if game.draft is none { handle_commands(edit game) } else { handle_radio(edit game) }
}

fn handle_moves(edit game: Game) {
  if ui.is_pressed(:left) { game.move_time(-1) }
  if ui.is_pressed(:right) { game.move_time(1) }
  if ui.is_pressed(:char('[')) { game.move_time(-long_jump) }
  if ui.is_pressed(:char(']')) { game.move_time(long_jump) }
  if ui.is_pressed(:home) { game.move_time(-game.run().road.seconds) }
  if ui.is_pressed(:end) { game.move_time(game.run().road.seconds) }
  if ui.is_pressed(:up) { game.move_driver(-1) }
  if ui.is_pressed(:down) { game.move_driver(1) }
  if ui.is_pressed(:page_up) { game.move_driver(-long_jump) }
  if ui.is_pressed(:page_down) { game.move_driver(long_jump) }
}

fn handle_radio(edit game: Game) {
  if ui.is_pressed(:char('-')) { game.adjust_draft(speed_steps: -1) }
  if ui.is_pressed(:char('+')) or ui.is_pressed(:char('=')) { game.adjust_draft(speed_steps: 1) }
  if ui.is_pressed(:char('<')) or ui.is_pressed(:char(',')) { game.adjust_draft(seconds_steps: -1) }
  if ui.is_pressed(:char('>')) or ui.is_pressed(:char('.')) { game.adjust_draft(seconds_steps: 1) }
  if ui.is_pressed(:enter) { game.send_call() }
  if ui.is_pressed(:escape) { game.close_radio() }
}

fn handle_commands(edit game: Game) {
  if ui.is_pressed(:char(' ')) { game.toggle_playing() }
  if ui.is_pressed(:char('t')) { game.follow_cause() }
  if ui.is_pressed(:char('T')) { game.follow_to_origin() }
  if ui.is_pressed(:char('b')) { game.retrace() }
  if ui.is_pressed(:char('r')) { game.open_radio() }
  if ui.is_pressed(:char('l')) { game.open_logbook() }
  if ui.is_pressed(:char('x')) { game.withdraw_call() }
  if ui.is_pressed(:char('n')) { game.change_level(1) }
  if ui.is_pressed(:char('p')) { game.change_level(-1) }
}

fn show_dialog(edit game: Game, dialog: Dialog) {
  title = match dialog {
    :briefing => game.level().title
    :help => "Keys"
    :hints => "Hints"
    :logbook(_, _) => "Logbook"
  }

  // The logbook is as large as it can be without covering the level's stars and target.
  width: ui.Length = if dialog is :logbook(_, _) { :fixed(80) } else { :fixed(68) }
  height: ui.Length = if dialog is :logbook(_, _) { :percent(84) } else { :fit }
  ui.dialog(title, title, width, height, gap: 1, () => {
    match dialog {
      :briefing => show_briefing(edit game)
      :help => show_help()
      :hints => show_hints(edit game)
      :logbook(selected, is_refused) => show_logbook(edit game, selected, is_refused)
    }

    if ui.is_pressed(:enter) or ui.is_pressed(:escape) or ui.is_pressed(:char(' ')) {
      game.dialog = none
    }

    if ui.is_pressed(:char('q')) { ui.quit() }
  })
}

fn show_briefing(edit game: Game) {
  ui.text(game.level().briefing)
  ui.text(
    "Each line on the chart is a vehicle climbing the hill as time passes. Where a line goes flat, it's standing still."
  )
  ui.styled_text(Pace.all.map(pace => Run { text: " ⡠⠊ {pace.label} ", style: pace.style() }))
  ui.styled_text([Run { text: "Target: {words.target_line(game.level().target)}.", style: bold }])
  show_keys([("enter", "go on"), ("n p", "next or previous level"), ("q", "quit")])
  if ui.is_pressed(:char('n')) { game.change_level(1) }
  if ui.is_pressed(:char('p')) { game.change_level(-1) }
}

const all_keys: [(Str, Str); 13] = [
  ("← →  [ ]", "rewind or go forward by one second, or by ten"),
  ("home end", "go to the start or the end"),
  ("↑ ↓", "pick the driver ahead or behind"),
  ("pgup pgdn", "the same, ten drivers at a time"),
  ("space", "play or pause"),
  ("z", "switch between the whole climb and a close-up"),
  ("t  T", "trace braking to its cause: one link, or all of them"),
  ("b", "go back along the trail"),
  ("r", "radio a driver, or change your call"),
  ("x", "withdraw your call, and see the original jam"),
  ("l", "open the logbook of your calls on this level"),
  ("h", "get a hint"),
  ("n  p", "go to the next or the previous level"),
]

fn show_help() {
  ui.column(
    () => for (keys, action) in all_keys {
      ui.styled_text([Run { text: keys.pad_end(11), style: key_style }, Run { text: action }])
    }
  )
  show_keys([("enter", "go on"), ("q", "quit")])
}

fn show_hints(edit game: Game) {
  taken = game.progress().hints_taken
  for hint in words.hints(game.level().solution)[..taken] { ui.text(hint) }
  if taken == hint_count { return show_keys([("enter", "go on")]) }

  show_keys([("enter", "go on"), ("h", "another hint")])
  if ui.is_pressed(:char('h')) { game.take_hint() }
}

fn show_logbook(edit game: Game, selected: Size, is_refused: Bool) {
  costs = game.level().star_costs
  ui.column(() => {
    ui.label(words.no_call_outcome(game))
    ui.label(
      "Two stars for a win that costs {costs.two} or less, and three for {costs.three} or less."
    )
  })

  if game.logbook().entries.is_empty() {
    ui.label("The logbook is empty. Each call is entered when its replay finishes.")
    ui.spacer()
    return show_keys([("esc", "close")])
  }

  ui.column(() => {
    chosen = logbook_view.show_entries(game.logbook(), selected)
    if chosen != selected { game.dialog = :logbook(selected: chosen, is_refused: false) }

    // This row is there even when it's blank, so that the table doesn't change size.
    ui.label(if is_refused { words.best_call_stays } else { "" }, style: Style { color: :yellow })
    show_keys([
      ("↑↓ pgup pgdn", "choose"),
      ("enter", "put it on the chart"),
      ("d", "delete"),
      ("esc", "close"),
    ])

    if ui.is_pressed(:enter) { game.chart_entry(chosen) }
    if ui.is_pressed(:char('d')) { game.delete_entry(chosen) }
  })
}
