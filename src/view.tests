// A Session runs the view with no terminal.
import ./causes { Spot }

const up = "\x1b[A"
const down = "\x1b[B"
const right = "\x1b[C"
const left = "\x1b[D"
const home = "\x1b[H"
const end = "\x1b[F"

type Player { game: Game, session: ui.Session }

// A player who has just closed the level's briefing.
fn Player.new(level_index: Size = 0) -> Player {
  var player = Player { game: Game.new(level_index), session: ui.Session.new((80, 24)) }
  player.press("\r")
  player
}

fn Player.screen(edit self) -> Text {
  edit game = @game
  @session.render((edit provider) => with ui.View = edit provider { show(edit game) }).text()
}

fn Player.press(edit self, keys: Str) {
  @session.send_keys(keys)
  _ = @screen()
}

fn Player.wait(edit self, frames: Int) {
  for _ in 0..frames {
    @session.advance(frame_time)
    _ = @screen()
  }
}

test "a level opens with its briefing, on a truck that's standing still" {
  var player = Player { game: Game.new(), session: ui.Session.new((80, 24)) }
  expect player.screen().contains("the patrol reports")
  player.press("\r")
  expect not player.screen().contains("the patrol reports")
  expect player.screen()
    .contains("1:54  ·  #24 Opal, loaded truck, radio on  ·  mile 12.3  ·  0 mph")
}

test "the arrows rewind and change driver, and stop at the ends" {
  var player = Player.new()
  player.press("{left}{left}{right}[{up}{up}{down}")
  expect player.game.cursor == Spot { driver: 22, second: 103 }
  player.press("{home}{left}{up.repeat(30)}")
  expect player.game.cursor == Spot { driver: 0, second: 0 }
  player.press("{end}]{down.repeat(30)}")
  expect player.game.cursor == Spot { driver: 23, second: 250 }
}

test "space plays and pauses, and starts again from the end" {
  var player = Player.new()
  player.press("{end} ")
  player.wait(5)
  player.press(" ")
  player.wait(5)
  expect player.game.cursor.second == 5
}

test "z shows a close-up around the cursor" {
  var player = Player.new()
  expect player.screen().contains("0:00")
  player.press("z")
  expect player.screen().contains("1:50") and not player.screen().contains("0:00")
}

test "n and p go around the levels" {
  var player = Player.new()
  player.press("p")
  expect player.screen().contains("Level 5 of 5: Miles Back")
  player.press("nn")
  expect player.screen().contains("Level 2 of 5: Three Radios")
}

test "a screen of any size can be drawn" (columns: u8, rows: u8, is_close_up: Bool) {
  var player = Player.new()
  player.session.resize((Int(columns), Int(rows) % 60))
  if is_close_up { player.press("z") }
  expect player.screen().lines().size <= rows % 60
}
