// Moving through time, along the line and between levels.
import /src/causes { Spot }
import /src/testing/keys { down, end, home, left, page_down, page_up, right, up }
import /src/testing/player { Player }

test "the arrows rewind and change driver, and stop at the ends" {
  var player = Player.new()
  player.press("{left}{left}{right}[{up}{up}{down}")
  expect player.game.cursor == Spot { driver: 22, second: 97 }
  player.press("{home}{left}{up.repeat(30)}")
  expect player.game.cursor == Spot { driver: 0, second: 0 }
  player.press("{end}]{down.repeat(30)}")
  expect player.game.cursor == Spot { driver: 23, second: 250 }
}

test "Page Up and Page Down move by ten drivers, and each is told as they are" {
  var player = Player.at_briefing()
  for (keys, driver, story) in [
    (" ", "#24 Opal", "Standing still, with no crash and no roadworks ahead."),
    (page_up, "#14 Pearl", "Regaining speed. This empty truck needs 9 seconds for each 10 mph."),
    (page_up.repeat(2), "#1 Walt", "Cruising."),
    (page_down, "#11 Earl", "Regaining speed. This loaded truck needs 20 seconds for each 10 mph."),
  ] {
    player.press(keys)
    expect player.screen().contains("1:48  ·  {driver},") and player.sees(story)
  }
}

test "space plays and pauses, and starts again from the end" {
  var player = Player.new()
  player.press("{end} ")
  player.wait(5)
  player.press(" ")
  player.wait(5)
  expect player.game.cursor.second == 5
}

test "z shows a close-up around the cursor" {
  var player = Player.new()
  expect player.screen().contains("0:00")
  player.press("z")
  expect player.screen().contains("1:50") and not player.screen().contains("0:00")
}

test "n and p go around the levels" {
  var player = Player.new()
  player.press("p")
  expect player.screen().contains("Level 5 of 5: Miles Back")
  player.press("nn")
  expect player.screen().contains("Level 2 of 5: Three Radios")
}
