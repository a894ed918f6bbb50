// These tests run the real main as a command, since --help ends the program without returning.
import server/scenarios { CommandResult, run_command }
import ./main

test "--help prints the usage" with scenarios {
  scenarios.run(main.main, autostart: false, scene: () => {
    help = run_command("--help")
    expect help.exit_code == 0
    expect help.stdout.starts_with("usage: jam") and help.stdout.contains("--save PATH")
  })
}

test "an unknown option is refused" with scenarios {
  scenarios.run(main.main, autostart: false, scene: () => {
    expect run_command("--bogus")
      == CommandResult { exit_code: 2, stderr: "jam: unknown option --bogus (see --help)\n" }
  })
}
