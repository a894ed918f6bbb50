// The briefing, the hints and the list of keys.
import /src/testing/keys { escape }
import /src/testing/player { Player }

test "a level opens with its briefing, on a truck that's standing still" {
  var player = Player.at_briefing()
  expect player.screen().contains("the patrol reports")
  player.press("\r")
  expect not player.screen().contains("the patrol reports")
  expect player.screen()
    .contains("1:48  ·  #24 Opal, loaded truck, radio on  ·  mile 12.3  ·  0 mph")
}

test "hints give away a winning call a piece at a time" {
  var player = Player.new()
  player.press("h\rh")
  expect player.screen().contains("Try #4 Dolly") and not player.screen().contains("at 0:10")
  player.press("hhh")
  expect player.screen().contains("at 0:10") and player.screen().contains("40 mph, for 45 seconds")
}

test "? lists the keys" {
  var player = Player.new()
  player.press("?")
  expect player.screen().contains("↑ ↓        pick the driver ahead or behind")
  expect player.screen().contains("l          open the logbook")
  player.press(escape)
  expect player.game.dialog is none
}
