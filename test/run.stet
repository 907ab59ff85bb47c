// Types into the built program, PROGRAM, on a terminal of its own, and checks what it draws.
//
// Whole screens are tested in src/view.tests.
import exec
import net
import settings
import tasks
import extra/tui
import ./keys { ctrl_z, end, last_bus_win, right, to_crowded_stop }

// `screen` is a terminal emulator, which is given the program's output.
type Sitting { child: exec.Child, terminal: net.ConnId, screen: tui.Pane }

// Runs the command that starts the game.
fn sit_down(command: exec.Command) -> Sitting {
  options = exec.Start {
    input: :terminal,
    output: :terminal,
    rows: 24,
    columns: 80,
    // The save goes in the script's own folder.
    settings: [exec.EnvVar { name: "HOME", value: "." }],
    input_permit: exec.any_input(),
  }

  :started(child) = exec.start(command, options) else panic("it didn't start")
  terminal = Exec.stream(child, :input) else panic("it has no terminal")
  Sitting { child, terminal, screen: tui.Pane.new(80, 24, 0) }
}

// Starts a later sitting, and opens Last Bus Home, which has to be ticked and to show this text.
fn come_back(command: exec.Command, shows: Str) -> Sitting {
  var sitting = sit_down(command)
  sitting.wait_for("Routes won: 1 of 10")
  sitting.press("\r", shows)
  sitting
}

fn Sitting.wait_for(edit self, text: Str) {
  while not @screen.frame(0).text().contains(text) {
    output = tasks.limit_waits(10s, () => @terminal.next()) catch _ { none }
    _ = @screen.push(output else panic("it didn't show {text}, but {@screen.frame(0).text()}"))
  }
}

// Types the keys, and waits until the screen shows this text.
fn Sitting.press(edit self, keys: Str, shows: Str) {
  @terminal.add(keys.bytes)
  @wait_for(shows)
}

fn Sitting.quit(self) {
  @terminal.add("q".bytes)

  // Read to the end, since it can't end while the terminal's buffer is full.
  while tasks.limit_waits(10s, () => @terminal.next()) is not none {}
  if not exec.wait_for_end(@child) is :exited(0) { panic("it didn't end cleanly") }
}

fn win_last_bus_home(take sitting: Sitting) {
  sitting.wait_for("Routes won")
  sitting.press("\r", shows: "Ada boards")
  sitting.press("123 ", shows: "Space play")
  sitting.press(" ", shows: "cheered up by Bo")

  // The largest route. These two seats can't win, so the hint has a long search.
  sitting.press("m{end}\r12h", shows: "Undo 2 seats")

  // A key that's held down repeats, and the next key mustn't have to wait behind that.
  sitting.press("{"h".repeat(200)}u", shows: "Bo boards")

  // The last step's reason has to be in sight, with the "stays put" lines that arrive with it.
  sitting.press("r{to_crowded_stop}\r", shows: "Next stop: Home")
  sitting.wait_for("seat 2 → 1      crowded by Hal")

  sitting.press("r{last_bus_win}", shows: "Ding ding!")

  // The longest ride comes back after a restart, however long r was held.
  sitting.press("r".repeat(200), shows: "u undo restart")
  sitting.press("u", shows: "Ding ding!")

  // Enter alone wins it again: one for each of eight seats, and two at each of four stops.
  sitting.press("r", shows: "Ada boards")
  sitting.press("\r".repeat(16), shows: "Ding ding!")
  sitting.quit()
}

// The kill comes while the game has seconds of hints to search for.
fn seat_two_and_get_killed(take sitting: Sitting) {
  sitting.press("r", shows: "Ada boards")
  sitting.terminal.add("12{"h{right}".repeat(20)}".bytes)
  _ = tasks.sleep(1s)
  _ = exec.stop(sitting.child, :kill, 0s)
}

// Cy's seat and Ctrl-Z both come while a hint is being searched for.
fn seat_cy_and_get_suspended(take sitting: Sitting) {
  sitting.press("h3{ctrl_z}", shows: "Killed while suspended")
}

// With -m, a shell goes on to its next command when a job is suspended.
const kill_once_suspended =
  `set -m; "$PROGRAM"; kill -9 %1 && sleep 1 && echo Killed while suspended`

// The sittings share one save, so their order matters. Each `come_back` names what the sitting
// before it has to have left on Last Bus Home.
fn main() {
  program = settings.program("PROGRAM") else panic("PROGRAM isn't set")
  win_last_bus_home(sit_down(program))
  seat_two_and_get_killed(come_back(program, shows: "Ding ding!"))
  come_back(program, shows: "Cy boards").quit()

  in_shell = exec.any_shell("sh", kill_once_suspended)
  seat_cy_and_get_suspended(come_back(in_shell, shows: "Cy boards"))
  come_back(program, shows: "Paused").quit()
}
