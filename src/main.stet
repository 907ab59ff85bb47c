// moods
//
// Runs the game on the terminal until the player quits, and keeps it between sittings.
import cli
import io
import screen_io { ScreenIo }
import settings
import terminal
import extra/term_ui as ui
import ./app { App }
import ./save { Save }
import ./save_file
import ./view

// Moods on the Bus, a seating puzzle.
//
// Your game is saved as you play, in .moods-on-the-bus in your home folder. To start over, quit and
// delete that file.
data Options {
  save: cli.File?,  // keep the game in FILE instead; a missing or empty file is a new game
  no_save: Bool,    // play a new game, and read and write no save
} where save is none or not no_save, "--save and --no-save can't both be given"

Options is cli.Cli { save as "--save FILE" }

// How long the program has to finish after a signal such as SIGTERM.
const time_to_stop = 5s

// Takes over the terminal, runs the view until it ends, and then puts the terminal back.
fn run_on_screen(edit app: App) -> ui.Ending {
  (ending, received) = terminal.full_screen(time_to_stop, screen => with ScreenIo = screen.io() {
    // Without the mouse, the terminal can still select text.
    ui.run(
      edit app,
      ui.Options { uses_mouse: false },
      (edit draft, edit provider) => with ui.View = edit provider { view.show(edit draft) },
    )
  })

  // If a signal stopped the program, it exits by that signal once main has returned.
  if received is some(signal) { Signals.exit_with_signal(signal) }
  ending
}

// Returns the exit code.
fn play(edit app: App) -> u8 {
  ending = run_on_screen(edit app) catch e {
    return io.report(1, "moods: can't use the terminal: {e}")
  }

  match ending {
    :quit => 0
    :interrupted => 130  // as a shell reports Ctrl-C
  }
}

fn play_saved(path: Path) -> u8 {
  var (file, app) = save_file.open(path) catch e { return refuse("can't use {path}: {e}") }
  exit_code = play(edit app)
  file.write(Save.of(app)) catch e {
    return io.report(if exit_code == 0 { 1 } else { exit_code }, "moods: not saved to {path}: {e}")
  }

  exit_code
}

fn refuse(reason: LogLine) -> u8 { io.report(1, "moods: {reason}; --no-save plays without it") }

fn main() -> u8 {
  options = cli.read<Options>("moods") catch e { return cli.report(e) }
  if options.no_save {
    var app = App.new()
    return play(edit app)
  }

  if options.save is some(file) { return play_saved(file.path()) }
  in_home = settings.path("HOME/.moods-on-the-bus") catch _ { none }
  play_saved(in_home else return refuse("there's no home folder to keep the save in"))
}
