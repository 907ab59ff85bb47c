// Types into the built program, PROGRAM, on a terminal of its own, and checks what it draws.
//
// Whole screens are tested in src/view.tests.
import exec
import net
import settings
import tasks
import extra/tui

// Plays the program's output on `screen`, which is a terminal emulator, until that shows `text`.
fn wait_for(terminal: net.Conn, edit screen: tui.Pane, text: Str) {
  while not screen.frame(0).text().contains(text) {
    output = tasks.limit_waits(10s, () => terminal.next()) catch _ { none }
    _ = screen.push(output else panic("it didn't show {text}, but {screen.frame(0).text()}"))
  }
}

// Runs the command that starts the game, and lets `play` type into it.
fn sit_down<E>(command: exec.Command, play: fn(exec.Child, net.Conn) fails E) {
  options = exec.Start {
    input: :terminal,
    output: :terminal,
    rows: 24,
    columns: 80,
    // The save goes in the script's own folder.
    settings: [exec.EnvVar { name: "HOME", value: "." }],
    input_permit: exec.any_input(),
  }

  :started(child) = exec.start(command, options) else panic("it didn't start")
  terminal = Exec.stream(child, :input) else panic("it has no terminal")
  play(child, terminal)
}

fn quit(child: exec.Child, terminal: net.Conn) {
  terminal.add("q".bytes)

  // Read to the end, since it can't end while the terminal's buffer is full.
  while tasks.limit_waits(10s, () => terminal.next()) is not none {}
  if not exec.wait_for_end(child) is :exited(0) { panic("it didn't end cleanly") }
}

fn play_first_sitting(child: exec.Child, terminal: net.Conn) {
  var screen = tui.Pane.new(80, 24, 0)
  wait_for(terminal, edit screen, "Routes won")
  terminal.add("\r".bytes)
  wait_for(terminal, edit screen, "Ada boards")
  terminal.add("123 ".bytes)
  wait_for(terminal, edit screen, "Space play")
  terminal.add(" ".bytes)
  wait_for(terminal, edit screen, "cheered up by Bo")

  // The largest route. These two seats can't win, so the hint has a long search.
  terminal.add("m\x1b[F\r12h".bytes)
  wait_for(terminal, edit screen, "Undo 2 seats")

  // A key that's held down repeats, and the next key mustn't have to wait behind that.
  terminal.add("{"h".repeat(200)}u".bytes)
  wait_for(terminal, edit screen, "Bo boards")

  // The last step's reason has to be in sight, with the "stays put" lines that arrive with it.
  terminal.add("r123\r\r34\r\r14\r\r3\r".bytes)
  wait_for(terminal, edit screen, "Next stop: Home")
  wait_for(terminal, edit screen, "seat 2 → 1      crowded by Hal")

  terminal.add("r563\r\r75\r\r13\r\r3\r\r".bytes)
  wait_for(terminal, edit screen, "Ding ding!")

  // The longest ride comes back after a restart, however long r was held.
  terminal.add("r".repeat(200).bytes)
  wait_for(terminal, edit screen, "u undo restart")
  terminal.add("u".bytes)
  wait_for(terminal, edit screen, "Ding ding!")

  // Enter alone wins it again: one for each of eight seats, and two at each of four stops.
  terminal.add("r".bytes)
  wait_for(terminal, edit screen, "Ada boards")
  terminal.add("\r".repeat(16).bytes)
  wait_for(terminal, edit screen, "Ding ding!")
  quit(child, terminal)
}

// The longest ride comes back. Then the game is killed while it has seconds of hints to search for.
fn get_killed(child: exec.Child, terminal: net.Conn) {
  var screen = tui.Pane.new(80, 24, 0)
  wait_for(terminal, edit screen, "Routes won: 1 of 10")
  terminal.add("\r".bytes)
  wait_for(terminal, edit screen, "Ding ding!")
  terminal.add("r".bytes)
  wait_for(terminal, edit screen, "Ada boards")
  terminal.add("12{"h\x1b[C".repeat(20)}".bytes)
  _ = tasks.sleep(1s)
  _ = exec.stop(child, :kill, 0s)
}

fn come_back(child: exec.Child, terminal: net.Conn) {
  var screen = tui.Pane.new(80, 24, 0)
  wait_for(terminal, edit screen, "Routes won: 1 of 10")
  terminal.add("\r".bytes)
  wait_for(terminal, edit screen, "Cy boards")
  quit(child, terminal)
}

// Cy's seat and Ctrl-Z both come while a hint is being searched for.
fn get_suspended(_child: exec.Child, terminal: net.Conn) {
  var screen = tui.Pane.new(80, 24, 0)
  wait_for(terminal, edit screen, "Routes won: 1 of 10")
  terminal.add("\r".bytes)
  wait_for(terminal, edit screen, "Cy boards")
  terminal.add("h3\x1a".bytes)
  wait_for(terminal, edit screen, "Killed while suspended")
}

fn come_back_to_reshuffle(child: exec.Child, terminal: net.Conn) {
  var screen = tui.Pane.new(80, 24, 0)
  wait_for(terminal, edit screen, "Routes won: 1 of 10")
  terminal.add("\r".bytes)
  wait_for(terminal, edit screen, "Paused")
  quit(child, terminal)
}

// With -m, a shell goes on to its next command when a job is suspended.
const kill_once_suspended =
  `set -m; "$PROGRAM"; kill -9 %1 && sleep 1 && echo Killed while suspended`

fn main() {
  program = settings.program("PROGRAM") else panic("PROGRAM isn't set")
  sit_down(program, play_first_sitting)
  sit_down(program, get_killed)
  sit_down(program, come_back)
  sit_down(exec.any_shell("sh", kill_once_suspended), get_suspended)
  sit_down(program, come_back_to_reshuffle)
}
