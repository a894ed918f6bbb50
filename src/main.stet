// The Jam With No Cause: takes over the terminal, and runs the game until the player quits.
import cli
import io
import screen_io { ScreenIo }
import settings
import terminal
import extra/term_ui as ui
import ./sitting { Sitting }
import ./view

// A traffic puzzle: trace a standstill to its cause, and dissolve it with one radio call.
data Options {
  save: cli.File?,  // the file to save in, instead of ~/.local/share/jam/save.json
}

Options is cli.Cli { save as "--save PATH" }

// How long the program has to finish after a signal such as SIGTERM.
const time_to_stop = 5s

// Returns none if there's no home folder, or the game's folder can't be made there.
fn path_under_home() -> Path? {
  folder = try (settings.path("HOME/.local/share/jam") catch _ { return none })
  io.make_folders(folder) catch _ { return none }
  "{folder}/save.json"
}

// Takes over the terminal, runs the view until it ends, and then puts the terminal back.
fn run_on_screen(edit sitting: Sitting) -> ui.Ending {
  (ending, received) = terminal.full_screen(time_to_stop, screen => with ScreenIo = screen.io() {
    ui.run(edit sitting, (edit draft, edit provider) => with ui.View = edit provider {
      view.show(edit draft.game, draft.is_saving())
      draft.save_changes()  // So a change is saved before it's painted.
    })
  })

  // If a signal stopped the program, it exits by that signal once main has returned.
  if received is some(signal) { Signals.exit_with_signal(signal) }
  ending
}

fn main() -> u8 {
  options = cli.read<Options>("jam") catch e { return cli.report(e) }
  save_path = if options.save is some(file) { file.path() } else { path_under_home() }
  var sitting = Sitting.open(save_path)
  ending = run_on_screen(edit sitting) catch e {
    return io.report(1, "jam: can't use the terminal: {e}")
  }

  match ending {
    :quit => 0
    :interrupted => 130  // as a shell reports Ctrl-C
  }
}
