// Plays the game by its keys and reads its screen, with no terminal.
import extra/term_ui as ui
import extra/tui { Frame }
import /src/causes { Spot }
import /src/game { Game }
import /src/levels
import /src/traffic { Call }
import /src/view
import /src/words
import ./keys { keys_to_draft }
import ./moves { finish_tracing, go_to }

pub data Player { game: Game, session: ui.Session }

pub fn Player.at_briefing(level_index: Size = 0) -> Player {
  Player { game: Game.new(level_index), session: ui.Session.new((80, 24)) }
}

// A player who has just closed the level's briefing.
pub fn Player.new(level_index: Size = 0) -> Player {
  var player = Player.at_briefing(level_index)
  player.press("\r")
  player
}

pub fn Player.press(edit self, keys: Str) {
  @session.send_keys(keys)
  _ = @screen()
}

pub fn Player.wait(edit self, frames: Int) {
  for _ in 0..frames {
    @session.advance(view.frame_time)
    _ = @screen()
  }
}

// Makes this call with the keys alone, whatever the last one was.
pub fn Player.call(edit self, call: Call) {
  @press(keys_to_draft(call, @game.level()))
  expect @game.drafted_call() == call
  @press("\r")
}

// Makes this call, and skips to its result.
pub fn Player.try_call(edit self, call: Call) {
  @call(call)
  @press("\r")
}

// Presses T at this spot, and returns the links that it followed.
pub fn Player.trace_from(edit self, start: Spot) -> List<Spot> {
  go_to(edit @game, start)
  @press("T")
  finish_tracing(edit @game)
  (@game.trail else panic("there's no trail")).followed()
}

fn Player.frame(edit self) -> Frame {
  edit game = @game
  @session.render((edit provider) => with ui.View = edit provider {
    view.show(edit game, is_saving: false)
  })
}

pub fn Player.screen(edit self) -> Text { @frame().text() }

pub fn Player.heading(edit self) -> Text { @screen().lines()[0] }

pub fn Player.score_line(edit self) -> Text { @screen().lines()[3].trim() }

// Whether this is a whole line of the screen, and no line is cut off.
pub fn Player.sees(edit self, line: Str) -> Bool {
  screen = @screen()
  screen.lines().any(shown => shown.trim() == line) and not screen.contains("…")
}

// The line of the logbook that's selected, with single spaces between its words.
pub fn Player.selection(edit self) -> Text {
  ui.highlighted_text(@frame()).words().list().join(" ")
}

// Checks what has to hold on every screen, whatever was pressed to get there.
pub fn Player.check(edit self) {
  (level, run) = (@game.level(), @game.run())
  if run.call is some(call) {
    expect level.refusal(call.driver, call.start) is none
    expect levels.slowest_call <= call.speed <= levels.fastest_call
    expect levels.shortest_call <= call.seconds <= levels.longest_call
    expect words.score_line(@game, call).char_count() < 80
  }

  // A trail belongs to the run that's on the chart.
  if @game.trail is some(trail) { expect causes.chain_from(run, trail.links[0]) == trail.links }
  for line in [
    words.status(@game),
    words.story(@game),
    words.coaching(@game),
    words.outcome(@game),
  ] {
    expect line.char_count() < 80
  }
}
