// These tests run the real main again and again on one simulated disk.
import tasks
import extra/tui
import server/scenarios {
  HostProcess, becomes_true, main_host, read_file, start_command, write_file,
}
import ./levels
import ./main
import ./testing/keys { down, home, keys_to_draft, page_up, right, up }
import ./traffic { Call }

// From the first level's opening, these keys draft a call to #4 at 0:00, which misses as it is.
const draft = "r{home}{page_up}{page_up}"
const miss = "{draft}\r\r"
const win = "{draft}>>>\r\r"

fn screen(game: HostProcess) -> Text {
  var pane = tui.Pane.new(80, 24, 0)
  _ = pane.push(game.terminal_output().bytes)
  pane.frame(0).text()
}

// Types the keys, and waits for the screen to show the text.
fn press(game: HostProcess, keys: Str, expected: Str) {
  game.type_text(keys)
  expect becomes_true(10s, () => screen(game).contains(expected))
}

fn is_saving(game: HostProcess) -> Bool { not screen(game).contains("not saving") }

fn quit(game: HostProcess) {
  game.type_text("q")
  expect game.wait_for_exit(1s) == 0
}

fn start_game(arguments: Str = "--save game") -> HostProcess {
  game = start_command(arguments, has_terminal: true)
  press(game, "", "enter go on")
  game
}

fn on_new_machine(scene: fn()) {
  scenarios.run(main.main, autostart: false, settings: ["HOME=home"], scene: scene)
}

test "a killed game loses nothing but the call whose replay hadn't finished" with scenarios {
  on_new_machine(() => {
    first = start_game()
    press(first, "\r{win}", "A new best!")
    press(first, "np\rT", "Found it!")
    press(first, "nn\r{miss}hh", "Make the call at 0:30")
    press(first, "\rr>\r", "on its way")
    first.signal(:kill)

    second = start_game()
    expect screen(second).contains("Two convoys") and is_saving(second)
    press(second, "\rh", "Make the call at 0:30")
    expect not screen(second).contains("Ask for")
    press(second, "\rl", "20 s")
    expect not screen(second).contains("25 s")
    press(second, " pp\r", "Level 1 of 5: Nothing in the Way ★☆☆")
    expect screen(second).contains("[x] cause found [x] jam dissolved")
    expect screen(second).contains("┄bump")
  })
}

test "winning every level earns a big ten-four, which is still there next time" with scenarios {
  set_time_limit(120s)
  next_level = "Everyone keeps rolling! Press n for the next level."
  ten_four = "Everyone keeps rolling, on every climb. That's a big ten-four!"
  on_new_machine(() => {
    first = start_game()
    for index, level in levels.all {
      line = if index < 4 { next_level } else { ten_four }
      press(first, "\r{keys_to_draft(level.solution, level)}\r\r", line)
      press(first, "n", "enter go on")
    }

    quit(first)

    second = start_game()
    press(second, "\rl\r", ten_four)
    expect screen(second).contains("Level 1 of 5")
    expect screen(second).contains("Replay: slowest 27 mph, all over the summit by 2:28")
  })
}

test "without --save, it saves under the home folder" with scenarios {
  on_new_machine(() => {
    first = start_game("")
    first.type_text("n")
    quit(first)
    expect read_file("home/.local/share/jam/save.json") is not none
    expect screen(start_game("")).contains("Level 2 of 5")
  })
}

test "a damaged file is left as it is, and the game plays on" with scenarios {
  on_new_machine(() => {
    quit(start_game())
    sound = read_file("game") else panic("nothing was saved")
    damaged: Text = each(
      "hello",
      "",
      `{}`,
      "{sound[..sound.size - 1]}",
      "{sound}x",
      sound.replace(`"level_index":0`, `"level_index":5`),
      sound.replace(`"calls"`, `"has_won":true,"calls"`),
    )
    write_file("game", damaged)

    game = start_game()
    expect screen(game).contains("Level 1 of 5") and not is_saving(game)
    press(game, "\r{win}l", "★☆☆ best")
    expect not is_saving(game)
    quit(game)
    expect read_file("game") == damaged
  })
}

test "a file that can't be read or written is reported from the start" with scenarios {
  on_new_machine(() => {
    write_file("folder/secret", encode(Game.new()))
    main_host().edit_disk(disk => disk.denied = ["folder/secret"])
    expect not is_saving(start_game("--save {each("folder", "folder/secret", "missing/game")}"))
  })
}

test "a full disk stops the saving, and what was saved still loads" with scenarios {
  on_new_machine(() => {
    first = start_game()
    press(first, "\r{win}", "A new best!")
    before = read_file("game")
    main_host().edit_disk(disk => disk.free_bytes = 0)
    press(first, "n", "not saving")
    quit(first)

    second = start_game()
    expect screen(second).contains("★☆☆") and not is_saving(second)
    expect read_file("game") == before
  })
}

test "a file that's damaged during play is left as it is" with scenarios {
  on_new_machine(() => {
    game = start_game()
    write_file("game", "hello")
    press(game, "n", "not saving")
    expect read_file("game") == "hello"
  })
}

test "a second game on one file never saves, even after the first has quit" with scenarios {
  on_new_machine(() => {
    (first, second) = (start_game(), start_game())
    expect is_saving(first) and not is_saving(second)
    expect is_saving(start_game("--save another"))

    press(first, "\r{win}", "A new best!")
    latecomer = start_game()
    expect screen(latecomer).contains("★☆☆") and not is_saving(latecomer)
    quit(first)
    press(second, "\r{miss}", "A new best!")
    expect not is_saving(second)
    quit(second)

    third = start_game()
    press(third, "\rl", "★☆☆ best")
    expect not screen(third).contains("20 s") and is_saving(third)
  })
}

test "of games that start together, just one saves" with scenarios {
  on_new_machine(() => {
    if each(false, true) { quit(start_game()) }
    games = tasks.map_index(3, _ => start_game())
    expect games.count(game => is_saving(game)) == 1
  })
}

test "a game that saves while another is starting keeps the file" with scenarios {
  on_new_machine(() => {
    first = start_game()
    second = start_command("--save game", has_terminal: true)
    scenarios.wait(50ms)

    // These two saves leave the same contents that the second game has read.
    press(first, "np\r?", "Keys")
    press(second, "", "not saving")
    press(first, "\r{win}", "A new best!")
    expect is_saving(first)
  })
}

fn saved_calls(level_index: Size) -> List<Call> {
  kept = saved.decode(read_file("game") else panic("it's gone")) else panic("it's damaged")
  kept.levels[level_index].calls
}

// As the game saved it before entries could be deleted. The calls cost 675, 250, 450 and 150.
const older_file = """
  \{"level_index":2,"levels":[
    \{"has_seen_bump":false,"has_found_cause":false,"hints_taken":0,"calls":[
      \{"driver":3,"start":10,"speed":400,"seconds":45},
      \{"driver":2,"start":0,"speed":500,"seconds":50},
      \{"driver":2,"start":0,"speed":400,"seconds":30},
      \{"driver":3,"start":51,"speed":250,"seconds":5}]},
    \{"has_seen_bump":false,"has_found_cause":false,"hints_taken":0,"calls":[]},
    \{"has_seen_bump":false,"has_found_cause":false,"hints_taken":0,"calls":[]},
    \{"has_seen_bump":false,"has_found_cause":false,"hints_taken":0,"calls":[]},
    \{"has_seen_bump":false,"has_found_cause":false,"hints_taken":0,"calls":[]}]}
  """

test "deletions outlast a kill with the logbook open, and leave other levels alone" with scenarios {
  on_new_machine(() => {
    write_file("game", older_file)
    first_level = saved_calls(0)

    first = start_game()
    press(first, "\rr{home}]]]]]]{page_up.repeat(3)}{down.repeat(13)}<<<", "#14 Pearl, at 1:00")
    press(first, "\r\rr>>>\r\rr>\r\rr>\r\rl", "4 #14 Pearl")
    press(first, "{up.repeat(3)}dd", "2 #14 Pearl   1:00 40 mph  30 s")
    first.signal(:kill)

    second = start_game()
    press(second, "\rl", "1 #14 Pearl   1:00 40 mph  25 s  375 8 stopped             4:17")
    expect screen(second)
      .contains("2 #14 Pearl   1:00 40 mph  30 s  450 slowest 20 mph        3:25")
    expect saved_calls(2).size == 2 and is_saving(second)
    press(second, " pp\rl", "4 #4 Dolly    0:51 25 mph   5 s  150")
    expect saved_calls(0) == first_level
  })
}

test "an entry can be deleted while not saving, and the file is left as it is" with scenarios {
  on_new_machine(() => {
    write_file("game", "hello")
    game = start_game()
    press(game, "\r{draft}]>>>>>\r\r", "Cost 675, one star.")
    press(game, "r]]]]{right}---{"<".repeat(8)}\r\rl", "2 #4 Dolly    0:51 25 mph   5 s  150")
    game.type_text("{down}d")
    expect becomes_true(10s, () => not screen(game).contains("2 #4 Dolly"))
    expect screen(game).contains("1 #4 Dolly    0:10 40 mph  45 s  675")
    quit(game)
    expect read_file("game") == "hello"
  })
}

test "a second game that still has a deleted entry doesn't bring it back" with scenarios {
  on_new_machine(() => {
    first = start_game()
    press(first, "\r{miss}r>>>\r\r", "★☆☆")
    second = start_game()
    press(first, "l{up}d", "1 #4 Dolly    0:00 40 mph  35 s")
    quit(first)

    press(second, "\rl{up}\rn", "Level 2 of 5")
    quit(second)
    expect saved_calls(0).map(call => call.seconds) == [35]
  })
}

// Saves a game that has been played with `first_keys` until it shows `first_text`. Then, while
// anything may fail, two games open it together and are killed. One takes a hint, and the other
// gets `keys`. Returns whether that one showed `text` while it was saving.
fn play_through_faults(first_keys: Str, first_text: Str, keys: Str, text: Str) -> Bool {
  first = start_game()
  press(first, first_keys, first_text)
  quit(first)

  var was_shown = false
  simulate(() => {
    games = List.filled_by(2, _ => start_command("--save game", has_terminal: true))
    games[0].type_text(keys)
    games[1].type_text("\rh")
    scenarios.wait(2s)
    was_shown = screen(games[0]).contains(text) and is_saving(games[0])
    for game in games { game.signal(:kill) }
  })

  was_shown
}

test "whatever fails, a star that was shown while saving is still there next time" with scenarios {
  set_time_limit(120s)
  on_new_machine(() => {
    was_shown = play_through_faults("\r{miss}", "A new best!", keys: "\r{win}", text: "★☆☆")
    game = decode(read_file("game") else panic("it's gone")) else panic("it's damaged")
    expect game.logbook().entries[0].call.seconds == 20
    if was_shown { expect game.logbook().stars() == 1 }
  })
}

test "whatever fails, a deletion that was shown while saving stays, and takes nothing else"
    with scenarios {
  set_time_limit(120s)
  on_new_machine(() => {
    was_shown = play_through_faults(
      "\r{miss}r>>>\r\r",
      "★☆☆",
      keys: "\rl{up}d",
      text: "1 #4 Dolly    0:00 40 mph  35 s",
    )
    lengths = saved_calls(0).map(call => call.seconds)
    expect lengths == [35] or (lengths == [20, 35] and not was_shown)
  })
}
