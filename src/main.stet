// moods
//
// Runs the game on the terminal until the player quits, and keeps it between sittings.
import cli
import io
import screen_io { ScreenIo }
import settings
import terminal
import extra/term_ui as ui
import ./app { App }
import ./autosave { Autosave }
import ./save { Save }
import ./save_file { SaveFile }
import ./view

// Moods on the Bus, a seating puzzle.
//
// Your game is saved as you play, in .moods-on-the-bus in your home folder. To start over, quit and
// delete that file.
data Options {
  save: cli.File?,  // keep the game in FILE instead; a missing or empty file is a new game
  no_save: Bool,    // play a new game, and read and write no save
} where save is none or not no_save, "--save and --no-save can't both be given"

Options is cli.Cli { save as "--save FILE" }

// How long the program has to finish after a signal such as SIGTERM.
const time_to_stop = 5s

// A file that was refused is never changed, since nothing is saved unless one has been opened.
claim before SaveFile.write(_, _) { save_file.open returned _ }
claim never uses files except [save_file.open, SaveFile.write]

fn run_view(take app: App) -> ui.Ending {
  // Without the mouse, the terminal can still select text.
  ui.run(
    edit app,
    ui.Options { uses_mouse: false, redraw_on: autosave.tried },
    (edit draft, edit provider) => with ui.View = edit provider {
      draft.is_save_failing = Autosave.problem() is not none
      view.show(edit draft)
      Autosave.offer(Save.of(draft))
    },
  )
}

// Takes over the terminal, runs the view until it ends, and then puts the terminal back. The last
// save comes before that, so that a second Ctrl-C can't cut it short.
fn run_on_screen(app: App, take file: SaveFile?) -> ui.Ending {
  (ending, received) = terminal.full_screen(time_to_stop, screen => with ScreenIo = screen.io() {
    edit opened = file else return run_view(app)
    autosave.during(edit opened, () => with ScreenIo = autosave.SavingScreen {} { run_view(app) })
  })

  // If a signal stopped the program, it exits by that signal once main has returned.
  if received is some(signal) { Signals.exit_with_signal(signal) }
  ending
}

// Returns the exit code.
fn play(app: App, take file: SaveFile?) -> u8 {
  with Autosave = autosave.Progress.new(Save.of(app)) {
    ending = some(run_on_screen(app, file)) catch e {
      Log.line("moods: can't use the terminal: {e}")
      none
    }

    if Autosave.problem() is some(problem) { Log.line("moods: your game is not saved: {problem}") }
    match ending {
      some(:quit) => if Autosave.problem() is none { 0 } else { 1 }
      some(:interrupted) => 130  // as a shell reports Ctrl-C
      none => 1
    }
  }
}

fn play_saved(path: Path) -> u8 {
  (file, app) = save_file.open(path) catch e { return refuse("can't use {path}: {e}") }
  play(app, file)
}

fn refuse(reason: LogLine) -> u8 { io.report(1, "moods: {reason}; --no-save plays without it") }

fn main() -> u8 {
  options = cli.read<Options>("moods") catch e { return cli.report(e) }
  if options.no_save { return play(App.new(), none) }
  if options.save is some(file) { return play_saved(file.path()) }
  in_home = settings.path("HOME/.moods-on-the-bus") catch _ { none }
  play_saved(in_home else return refuse("there's no home folder to keep the save in"))
}
