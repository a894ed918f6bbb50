// Plays the largest level in the built program, PROGRAM, on a terminal of its own, with 200 entries
// in every logbook.
import exec
import io
import net
import settings
import tasks
import extra/term_ui as ui
import extra/tui
import /src/driving { mph }
import /src/levels
import /src/saved { SavedGame, SavedLevel }
import /src/testing/keys { down, home, page_down, right }
import /src/traffic { Call }

// Plays the program's output on `screen`, which is a terminal emulator, until `is_shown` is true.
fn wait_until(
  terminal: net.Conn,
  edit screen: tui.Pane,
  what: Str,
  is_shown: fn(tui.Frame) -> Bool,
) {
  while not is_shown(screen.frame(0)) {
    output = tasks.limit_waits(10s, () => terminal.next()) catch _ { none }
    _ = screen.push(output else panic("it didn't show {what}, but {screen.frame(0).text()}"))
  }
}

fn wait_for(terminal: net.Conn, edit screen: tui.Pane, text: Str) {
  wait_until(terminal, edit screen, text, frame => frame.text().contains(text))
}

// The heaviest calls take the longest to replay.
fn long_logbook(level: levels.Level) -> SavedLevel {
  heaviest = Call { ..level.solution, speed: levels.slowest_call, seconds: levels.longest_call }
  calls = List.filled_by(200, later => Call { ..heaviest, start: level.radio_from + later })
  SavedLevel { has_seen_bump: false, has_found_cause: false, hints_taken: 0, calls }
}

// Starts the program on this game, plays it with `scene`, quits, and returns what was saved.
fn play<E>(game: SavedGame, scene: fn(net.Conn, edit tui.Pane) fails E) -> SavedGame {
  io.save("game.json", saved.encode(game))

  program = settings.text("PROGRAM") else panic("PROGRAM isn't set")
  command = exec.any_program(program, ["--save", "game.json"])
  options = exec.Start {
    input: :terminal,
    output: :terminal,
    rows: 24,
    columns: 80,
    input_permit: exec.any_input(),
  }

  began = Clock.monotonic()
  :started(child) = exec.start(command, options) else panic("it didn't start")
  terminal = Exec.stream(child, :input) else panic("it has no terminal")
  var screen = tui.Pane.new(80, 24, 0)
  wait_for(terminal, edit screen, "enter go on")
  if Clock.monotonic() - began > 3s { panic("it took over three seconds to start") }

  scene(terminal, edit screen)
  terminal.add("q".bytes)

  // Read to the end, since it can't end while the terminal's buffer is full.
  while tasks.limit_waits(10s, () => terminal.next()) is not none {}
  if not exec.wait_for_end(child) is :exited(0) { panic("it didn't end cleanly") }

  saved.decode(io.read("game.json")) else panic("it damaged its file")
}

fn win_the_last_level() {
  game = SavedGame { level_index: 0, levels: levels.all.map(long_logbook) }
  kept = play(game, (terminal, edit screen) => {
    wait_for(terminal, edit screen, "patrol")

    // Go to the last level, which is the largest, and trace its standstill.
    terminal.add("p\rT".bytes)
    wait_for(terminal, edit screen, "Found it!")

    // Rewind to 0:15, pick the next driver with a radio, and ask for 35 mph for 70 seconds.
    terminal.add("r{home}]{right.repeat(5)}{down}-{">".repeat(10)}".bytes)
    wait_for(terminal, edit screen, "#11 Earl, at 0:15 ease off to 35 mph for 70 seconds")
    terminal.add("\r".bytes)
    wait_for(terminal, edit screen, "Everyone keeps rolling!")
    terminal.add("l".bytes)
    wait_for(terminal, edit screen, "201 #11 Earl")
  })

  if kept.levels[4].calls.last() != levels.all[4].solution { panic("it didn't save the win") }
}

fn delete_the_last_twenty_entries() {
  var game = SavedGame { level_index: 4, levels: levels.all.map(long_logbook) }
  game.levels[4].calls[0] = Call { driver: 10, start: 45, speed: 40 * mph, seconds: 50 }
  kept = play(game, (terminal, edit screen) => {
    terminal.add("\rl{page_down.repeat(20)}".bytes)
    wait_for(terminal, edit screen, "200 #11 Earl")

    // The table scrolls back by a row each time, to stay full.
    began = Clock.monotonic()
    for left in reverse 180..200 {
      terminal.add("d".bytes)
      wait_for(terminal, edit screen, "{left - 11} #11 Earl")
    }

    if Clock.monotonic() - began > 4s { panic("a deletion took over a fifth of a second") }
    wait_until(terminal, edit screen, "180 selected", frame => {
      ui.highlighted_text(frame).trim().starts_with("180 #11 Earl")
    })
  })

  game.levels[4].calls.truncate(180)
  if kept != game { panic("it didn't save just those deletions") }
}

fn main() {
  win_the_last_level()
  delete_the_last_twenty_entries()
}
