// These tests run the real main, one sitting after another, on a simulated machine.
import file_details
import io
import sim
import system
import tasks
import extra/term_ui as ui
import extra/tui
import server/scenarios {
  HostProcess, main_host, power_loss, read_file_bytes, remove_file, set_disk_fault, start_command,
  wait, write_file,
}
import ./app { App }
import ./helpers { one_seat_for_two, windows }
import ./main
import ./save { Save }
import ./view
import /test/keys { ctrl_c, ctrl_z, down, last_bus_win, left, right, to_route }

with scenarios

const leave_screen = "\x1b[?1049l"
const home_save = "/home/pat/.moods-on-the-bus"

// Last Bus Home's win in two halves, with Eve waiting at the second stop in between.
const up_to_eve = last_bus_win[..6]
const from_eve_on = last_bus_win[6..]

fn at_home(scene: fn()) {
  scenarios.run(
    main.main,
    autostart: false,
    settings: ["HOME=/home/pat"],
    files: [("/home/pat/.profile", "")],
    scene,
  )
}

type Sitting { process: HostProcess }

fn sit_down(arguments: Str = "") -> Sitting {
  process = start_command(arguments, has_terminal: true)
  wait(50ms)
  Sitting { process }
}

fn with_ada_saved() -> Sitting {
  sitting = sit_down()
  _ = sitting.press("\r1")
  wait(1s)
  sitting
}

// Ada's seat is saved, and then the disk fills, so that Bo's isn't.
fn with_full_disk() -> Sitting {
  sitting = with_ada_saved()
  set_disk_fault(:full)
  expect not sitting.screen().contains("Not saved")
  screen = sitting.press("2")
  expect seats(screen)[1] == "Bo Gloom" and screen.contains("Not saved")
  sitting
}

// Starts the game, which has to refuse, and returns its one line.
fn refusal(arguments: Str = "") -> Text {
  sitting = sit_down(arguments)
  expect sitting.process.wait_for_exit(1s) == 1
  [line] = sitting.process.terminal_output().lines() else panic("it isn't one line")
  expect line.contains("--no-save plays without it")
  copy line
}

fn Sitting.screen(self) -> Text {
  var pane = tui.Pane.new(80, 24, 0)
  _ = pane.push(@process.terminal_output().bytes)
  pane.frame(0).text()
}

// Types the keys, and returns what's then on the screen.
fn Sitting.press(self, keys: Str) -> Text {
  @process.type_text(keys)
  wait(20ms)  // A frame takes 16 ms, and word of a save comes in the next.
  @screen()
}

// Types the keys, the last of which leaves the game, and returns the exit code.
fn Sitting.leave_by(self, keys: Str) -> Int? {
  @process.type_text(keys)
  @process.wait_for_exit(10s)
}

fn Sitting.kill(self) {
  @process.signal(:kill)
  wait(10ms)
}

// Types the keys and Ctrl-Z, and leaves the game suspended for five seconds. A scene's terminal
// lets its other tasks run on, so this stops it as soon as it gives the screen back, as a real one
// does.
fn Sitting.suspend_after(self, keys: Str) {
  @process.type_text("{keys}{ctrl_z}")
  for _ in 0..5000 {
    if @process.terminal_output().ends_with(leave_screen) { break }
    wait(1ms)
  }

  @process.signal(:stop)
  wait(5s)
  expect @screen().is_blank() and @process.exit_code() is none
}

// Does what `fg` does, and returns what's then on the screen.
fn Sitting.resume(self) -> Text {
  @process.signal(:cont)
  wait(1100ms)  // A scene's terminal takes up to a second.
  @screen()
}

// Who is in each seat, such as "Ada Gloom". Whoever is waiting is drawn at the cursor, as "Cy ▲".
fn seats(screen: Str) -> List<Text> {
  (moods, road) = (windows(screen, :moods), windows(screen, :road))
  var found = List<Text>()
  for seat, name in windows(screen, :names) {
    is_cursor = screen.contains("Which seat?") and road[seat].contains("▲")
    found.push("{name} {if is_cursor { "▲" } else { moods[seat] }}".trim())
  }

  found
}

fn menu_line(screen: Str, title: Str) -> Text {
  screen.lines().first_where(line => line.contains(title)) else panic("no {title} in {screen}")
}

// ---- What comes back in the next sitting ----

test "a win comes back, and stays when its ride is undone" {
  at_home(() => {
    expect sit_down().leave_by("\r123\r\rq") == 0

    second = sit_down()
    expect menu_line(second.screen(), "Sunny Side").contains("✓ won")
    expect second.screen().contains("Routes won: 1 of 10")
    expect second.press("\r").contains("Ding ding!") and second.leave_by("uq") == 0

    third = sit_down()
    expect menu_line(third.screen(), "Sunny Side").contains("✓ won")
    expect seats(third.press("\r")) == ["Ada Gloom", "Bo Gloom", "Cy ▲", ""]
  })
}

test "after Ctrl-C, an unfinished reshuffle comes back paused, and steps both ways" {
  at_home(() => {
    expect sit_down().leave_by("{to_route(3)}12{right} {ctrl_c}") == 130

    sitting = sit_down()
    expect menu_line(sitting.screen(), "Musical Chairs").contains("started")
    paused = sitting.press("\r")
    expect paused.contains("Paused") and paused.contains("rattled by Bo's Temper")
    expect seats(paused) == ["Ada Worry", "Bo Temper", "", ""]
    wait(5s)
    expect sitting.screen() == paused
    expect seats(sitting.press(left))[0] == "Ada Cheer"
    settled = sitting.press("{right}{right}")
    expect seats(settled)[3] == "Ada Worry" and settled.contains("All settled")
  })
}

test "a restart can still be undone two sittings later, and so can the seats behind it" {
  at_home(() => {
    expect sit_down().leave_by("{to_route(3)}12\r\r3\r\rrq") == 0
    expect sit_down().leave_by("q") == 0

    sitting = sit_down()
    restarted = sitting.press("\r")
    expect seats(restarted) == ["Ada ▲", "", "", ""] and restarted.contains("u undo restart")
    expect sitting.press("u").contains("Ding ding!")
    expect sitting.press("u").contains("At Bandstand")
    expect seats(sitting.screen())[2..] == ["Cy ▲", "Ada Worry"]
    expect sitting.press("u").contains("At Depot")
    expect seats(sitting.screen()) == ["Ada Cheer", "Bo ▲", "", ""]
  })
}

test "each route's seats are remembered in the next sitting, unless it has no save" {
  at_home(() => {
    expect sit_down().leave_by("\r41{each("r", "uu")}q") == 0

    sitting = sit_down()
    expect seats(sitting.press("\r")) == ["", "", "", "Ada ▲"]
    expect seats(sitting.press("\r")) == ["Bo ▲", "", "", "Ada Gloom"]
    expect seats(sitting.press("m{to_route(2)}")) == ["Ada ▲", "", "", ""]
    expect seats(sit_down("--no-save").press("\r")) == ["Ada ▲", "", "", ""]
  })
}

// ---- The options ----

test "--no-save, or --save and a new file, is a new game that leaves the first save alone" {
  at_home(() => {
    expect sit_down().leave_by("\r123\r\rq") == 0
    before = read_file_bytes(home_save)
    arguments = each("--no-save", "--save other")
    sitting = sit_down(arguments)
    expect sitting.screen().contains("Routes won: 0 of 10")
    expect sitting.leave_by("{to_route(2)}1q") == 0
    expect before is not none and read_file_bytes(home_save) == before
    expect sit_down(arguments).screen().contains("started") == (arguments != "--no-save")
  })
}

test "--help explains both options, and giving both is a usage error" {
  at_home(() => {
    help = scenarios.run_command("--help").stdout
    expect ["--save FILE", "--no-save", ".moods-on-the-bus"].all(words => help.contains(words))
    expect scenarios.run_command("--save mine --no-save").exit_code == 2
    expect read_file_bytes("mine") is none
  })
}

test "with no home folder, the game needs one of the options" {
  scenarios.run(main.main, autostart: false, () => {
    expect refusal().contains("no home folder")
    expect sit_down(each("--no-save", "--save mine")).leave_by("q") == 0
  })
}

// ---- The file's bytes and mode ----

// The built game wrote this, with these ten routes, after Enter, 3, 1, 4, r, Enter, u and q.
const golden_save: [u8] = embed "golden/remembered_seats.save"

fn mode_of(path: Path) -> Int? { file_details.metadata(path, follow: false)?.mode }

test "the same keys write the same bytes as in an earlier build" {
  at_home(() => {
    expect sit_down("--save s").leave_by("\r314r\ruq") == 0
    expect read_file_bytes("s") == golden_save
  })
}

test "an earlier build's save opens, with the seats that it remembers" {
  at_home(() => {
    write_file("s", golden_save)
    sitting = sit_down("--save s")
    screen = sitting.press("\r")
    expect seats(screen) == ["", "", "Ada ▲", ""] and screen.contains("u undo  r restart")
    expect seats(sitting.press("\r")) == ["Bo ▲", "", "Ada Gloom", ""]
    expect seats(sitting.press("\r")) == ["Bo Gloom", "", "Ada Gloom", "Cy ▲"]
  })
}

test "a new save is private, a save keeps the mode that it's given, and nothing is left beside it" {
  at_home(() => {
    expect sit_down("--save /home/pat/s").leave_by("\r1q") == 0
    expect mode_of("/home/pat/s") == 0o600
    file_details.chmod("/home/pat/s", 0o640)
    expect sit_down("--save /home/pat/s").leave_by("\r2q") == 0
    expect mode_of("/home/pat/s") == 0o640 and io.list_names("/home/pat") == [".profile", "s"]
    expect seats(sit_down("--save /home/pat/s").press("\r"))[1] == "Bo Gloom"
  })
}

// ---- A save that's refused at the start ----

test "a damaged save stops the game from starting, and isn't changed" {
  at_home(() => {
    expect sit_down().leave_by("{to_route(10)}{up_to_eve}q") == 0
    good = read_file_bytes(home_save) else panic("it wasn't saved")
    for contents in [copy "hello".bytes, copy good[..good.size / 2], one_seat_for_two()] {
      write_file(home_save, contents)
      expect refusal().contains("{home_save}: it's damaged")
      expect read_file_bytes(home_save) == contents
    }

    write_file(home_save, "")
    expect sit_down().screen().contains("Routes won: 0 of 10")
  })
}

test "a save in a folder that isn't there is refused, and no folder is made" {
  at_home(() => {
    expect refusal("--save nowhere/save").contains("nowhere/save: no such file or folder")
    expect not main_host().edit_disk(disk => disk.is_folder("nowhere"))
  })
}

test "a second copy is refused, unless it plays with no save" {
  at_home(() => {
    first = sit_down()
    _ = first.press("\r1")
    expect refusal().contains("{home_save}: it's in use")
    expect sit_down("--no-save").press("\r4").contains("Bo boards")
    expect first.leave_by("2q") == 0
    expect seats(sit_down().press("\r")) == ["Ada Gloom", "Bo Gloom", "Cy ▲", ""]
  })
}

test "of copies that start together just one plays, and none gets in while it saves" {
  set_time_limit(120s)
  at_home(() => simulate(only: [], () => {
    sim.set_max_delay(1ms)  // Otherwise a copy may still be starting a second later.
    copies = tasks.map_index(3, _ => start_command("", has_terminal: true))
    wait(1s)
    [playing] = copies.filter(process => process.exit_code() is none) else panic("not just one")
    playing.type_text("\r1")
    expect refusal().contains("in use")
    expect copies.count(process => process.terminal_output().contains("in use")) == 2
  }))
}

// ---- Signals, kills and power cuts ----

// What the save has to hold after these keys, going by the view alone.
fn save_after(keys: [Text]) -> List<u8> {
  var app = App.new(), session = ui.Session.new((80, 24))
  for key in keys + [""] {
    _ = session.render((edit provider) => with ui.View = edit provider { view.show(edit app) })
    session.send_keys(key)
  }

  Save.of(app).encode()
}

// These are over before a reshuffle takes a step by itself.
type Presses = List<(u8, Pause)> where it.size <= 6
type Pause = Int where 0 <= it <= 150

type Stop = quits | interrupts | suspends

test "the game is saved when it's asked to stop, or its terminal is closed" {
  at_home(() => {
    first = sit_down()
    _ = first.press("\r1")
    before = first.press("2")
    first.process.signal(each(:term, :hup, :int))
    expect first.process.wait_for_exit(1s) is not none
    expect sit_down().press("\r") == before
  })
}

test "a kill or a power cut a second after a change loses nothing, and the hint doesn't come back" {
  at_home(() => {
    first = sit_down()
    expect first.press("{to_route(10)}{up_to_eve}h").contains("Hint")
    wait(1s)
    if each(true, false) { first.process.signal(:kill) } else { power_loss() }
    wait(10ms)

    sitting = sit_down()
    screen = sitting.press("\r")
    expect screen.contains("At Hospital") and screen.contains("Eve boards")
    expect seats(screen) == ["Eve ▲", "", "", "", "", "Bo Worry", "Dev Gloom", "Ada Temper"]
    expect sitting.press(from_eve_on).contains("Ding ding!")
  })
}

test "the steps of a reshuffle that plays by itself are saved" {
  at_home(() => {
    first = sit_down()
    _ = first.press("\r123")
    wait(2500ms)
    first.kill()
    expect seats(sit_down().press("\r")) == ["Ada Gloom", "Bo Cheer", "Cy Cheer", ""]
  })
}

test "a change is saved within a second, though a key is then held down" {
  at_home(() => {
    first = sit_down()
    _ = first.press("\r12")
    for _ in 0..25 {
      _ = first.press("3")
      _ = first.press("u")
    }

    first.kill()
    expect seats(sit_down().press("\r"))[..2] == ["Ada Gloom", "Bo Gloom"]
  })
}

test "however the game is stopped, and however soon, every key before that is saved" (
  presses: Presses,
  stop: Stop,
  is_disk_slow: Bool,
) {
  set_time_limit(120s)
  choices = ["1", "2", "3", "4", "\r", "u", "r", left, right]
  at_home(() => {
    sitting = sit_down()
    if is_disk_slow { set_disk_fault(:slow(40ms), optional: true) }
    var keys: List<Text> = ["\r"]
    sitting.process.type_text("\r")
    for (choice, pause) in presses {
      key = choices[choice % choices.size]
      keys.push(key)
      if pause > 0 { wait(Duration.from_ms(pause)) }
      sitting.process.type_text(key)
    }

    match stop {
      :quits => expect sitting.leave_by("q") == 0
      :interrupts => expect sitting.leave_by(ctrl_c) == 130
      :suspends => sitting.suspend_after("")
    }

    expect read_file_bytes(home_save) == save_after(keys)
  })
}

// ---- Ctrl-Z ----

test "seats that come with Ctrl-Z are saved, though the suspended game is killed" {
  at_home(() => {
    first = sit_down()
    _ = first.press("\r")
    first.suspend_after("12")
    first.kill()
    expect seats(sit_down().press("\r")) == ["Ada Gloom", "Bo Gloom", "Cy ▲", ""]
  })
}

test "a seat that comes between a hint and Ctrl-Z is saved, though the game is then killed" {
  at_home(() => {
    first = sit_down()
    _ = first.press("{to_route(10)}12")
    first.suspend_after("h3")
    first.kill()
    screen = sit_down().press("\r")
    expect seats(screen)[2].starts_with("Cy") and screen.contains("Paused")
  })
}

test "a suspended game plays on, and is saved, once it's resumed" {
  at_home(() => {
    arguments = each("", "--no-save")
    first = sit_down(arguments)
    first.suspend_after("\r12")
    expect seats(first.resume()) == ["Ada Gloom", "Bo Gloom", "Cy ▲", ""]
    expect first.press("3\r\r").contains("Ding ding!") and first.leave_by("q") == 0
    expect sit_down().screen().contains("Routes won: 1 of 10") == arguments.is_empty()
  })
}

test "a signal to stop that comes while Ctrl-Z waits for the disk ends the game, and loses nothing" {
  at_home(() => {
    first = sit_down()
    set_disk_fault(:slow(100ms))
    _ = first.press("\r12{ctrl_z}")
    first.process.signal(:term)
    expect first.process.wait_for_exit(900ms) is not none
    set_disk_fault(:ok)
    expect seats(sit_down().press("\r")) == ["Ada Gloom", "Bo Gloom", "Cy ▲", ""]
  })
}

test "if the save at Ctrl-Z fails, the game is suspended anyway, and says so once it's resumed" {
  at_home(() => {
    sitting = with_ada_saved()
    set_disk_fault(:full)
    sitting.suspend_after("2")
    expect sitting.resume().contains("Not saved")
  })
}

test "Ctrl-Z tries a failed save again, even with no new change" {
  at_home(() => {
    first = with_full_disk()
    set_disk_fault(:ok)
    first.suspend_after("")
    first.kill()
    expect seats(sit_down().press("\r")) == ["Ada Gloom", "Bo Gloom", "Cy ▲", ""]
  })
}

// ---- A disk that fails during play ----

test "if the save on leaving fails, the normal screen says so, and the last good save stays" {
  at_home(() => {
    sitting = with_full_disk()
    expect sitting.press("m").contains("Not saved")
    (key, exit_code) = each(("q", 1), (ctrl_c, 130))
    expect sitting.leave_by(key) == exit_code
    expect sitting.screen().trim() == "moods: your game is not saved: the disk is full"

    set_disk_fault(:ok)
    expect seats(sit_down().press("\r")) == ["Ada Gloom", "Bo ▲", "", ""]
  })
}

test "once the disk is freed, the next change is saved, and the warning goes" {
  at_home(() => {
    sitting = with_full_disk()
    set_disk_fault(:ok)
    wait(1s)
    expect sitting.screen().contains("Not saved")
    expect not sitting.press(right).contains("Not saved") and sitting.leave_by("q") == 0
    expect seats(sit_down().press("\r")) == ["Ada Gloom", "Bo Gloom", "", "Cy ▲"]
  })
}

test "leaving tries a failed save again, even with no new change" {
  at_home(() => {
    sitting = with_full_disk()
    set_disk_fault(:ok)
    expect sitting.leave_by("q") == 0
    expect seats(sit_down().press("\r")) == ["Ada Gloom", "Bo Gloom", "Cy ▲", ""]
  })
}

test "a full disk doesn't matter if there's nothing new to save" {
  at_home(() => {
    expect sit_down().leave_by("\r1q") == 0
    set_disk_fault(:full, optional: true)
    expect sit_down().leave_by("\r?\rmq") == 0
  })
}

test "whatever fails during play, the save opens, and holds the game as it was at some moment" {
  set_time_limit(120s)
  at_home(() => {
    sitting = sit_down()
    _ = sitting.press("\r1")
    wait(1s)
    simulate(() => {
      _ = sitting.press("2")
      _ = sitting.leave_by("{right}q")
    })

    has_saved = sitting.process.exit_code() == 0
    power_loss()
    found = seats(sit_down().press("\r"))
    expect found == ["Ada Gloom", "Bo Gloom", "", "Cy ▲"]
      or (not has_saved
        and found is ["Ada Gloom", "Bo ▲", "", ""] | ["Ada Gloom", "Bo Gloom", "Cy ▲", ""])
  })
}

// ---- A save that's changed from outside during play ----

// Makes the save `backup`, in which Sunny Side is won, and returns its bytes.
fn make_backup() -> List<u8> {
  expect sit_down("--save backup").leave_by("\r123\r\rq") == 0
  read_file_bytes("backup") else panic("it wasn't saved")
}

type Harmless = copied_back | moved_back | touched | emptied | removed

test "a save that's deleted during play stays deleted, if nothing changes after that" {
  at_home(() => {
    sitting = with_ada_saved()
    remove_file(home_save)
    expect sitting.leave_by("mq") == 0 and read_file_bytes(home_save) is none
  })
}

test "saving goes on if the save is replaced by its own copy, touched, emptied or removed" {
  at_home(() => {
    sitting = with_ada_saved()
    saved = read_file_bytes(home_save) else panic("it wasn't saved")
    match each(Harmless.all) {
      :copied_back => write_file(home_save, saved)
      :moved_back => io.save(home_save, saved)
      :touched => {
        now = system.FileTime.of(Clock.now())
        file_details.set_times(home_save, now, now)
      }
      :emptied => write_file(home_save, "")
      :removed => remove_file(home_save)
    }

    _ = sitting.press("2")
    expect sitting.leave_by("q") == 0
    expect not sitting.process.terminal_output().contains("Not saved")
    expect seats(sit_down().press("\r")) == ["Ada Gloom", "Bo Gloom", "Cy ▲", ""]
  })
}

test "a backup that's moved or copied over the save during play is kept" {
  at_home(() => {
    backup = make_backup()
    sitting = sit_down("--save s")
    if each(true, false) { io.rename("backup", "s") } else { write_file("s", backup) }
    if each(true, false) {
      screen = sitting.press(down)
      expect screen.contains("Not saved") and screen.contains("Routes won: 0 of 10")
      expect sitting.leave_by("q") == 1 and sitting.screen().contains("changed")
    } else {
      expect sitting.leave_by("q") == 0
    }

    expect read_file_bytes("s") == backup
    expect sit_down("--save s").screen().contains("Routes won: 1 of 10")
  })
}

test "what a second copy saved, after the first one's save was deleted, is kept" {
  at_home(() => {
    first = sit_down()
    remove_file(home_save)
    expect sit_down().leave_by("\r123\r\rq") == 0
    expect first.press(down).contains("Not saved") and first.leave_by("q") == 1
    expect sit_down().screen().contains("Routes won: 1 of 10")
  })
}

test "what's written over the save during play, or added to it, is kept" {
  at_home(() => {
    sitting = with_ada_saved()
    saved = read_file_bytes(home_save) else panic("it wasn't saved")
    contents = each(copy "hello\n".bytes, concat([saved, "hello\n"]))
    write_file(home_save, contents)
    screen = sitting.press("2")
    expect seats(screen)[1] == "Bo Gloom" and screen.contains("Not saved")
    expect sitting.leave_by("q") == 1 and sitting.screen().contains("damaged")
    expect read_file_bytes(home_save) == contents
  })
}

test "saving goes on once the file that was in its way is moved aside" {
  at_home(() => {
    sitting = with_ada_saved()
    write_file(home_save, "hello\n")
    expect sitting.press("2").contains("Not saved")
    wait(1s)
    io.rename(home_save, "kept")
    expect not sitting.press(right).contains("Not saved") and sitting.leave_by("q") == 0
    expect read_file_bytes("kept") == "hello\n".bytes
    expect seats(sit_down().press("\r")) == ["Ada Gloom", "Bo Gloom", "", "Cy ▲"]
  })
}

test "a save that's moved during play is followed through the link that's left behind" {
  at_home(() => {
    sitting = sit_down("--save s")
    _ = sitting.press("\r")
    io.make_folders("sync")
    io.rename("s", "sync/t")
    file_details.make_symlink("sync/t", "s")
    _ = sitting.press("123\r\r")
    wait(1s)
    expect refusal("--save s").contains("in use") and refusal("--save sync/t").contains("in use")
    expect sitting.leave_by("q") == 0
    expect not sitting.process.terminal_output().contains("Not saved")
    expect file_details.link_target("s") == "sync/t".bytes
    expect sit_down("--save s").screen().contains("Routes won: 1 of 10")
  })
}

test "a link to a backup that takes the save's place is kept, and so is the backup" {
  at_home(() => {
    backup = make_backup()
    sitting = sit_down("--save s")
    _ = sitting.press("\r")
    io.remove("s")
    file_details.make_symlink("backup", "s")
    expect sitting.press("1").contains("Not saved")
    expect sitting.leave_by("23\r\rq") == 1 and sitting.screen().contains("changed")
    expect file_details.link_target("s") == "backup".bytes and read_file_bytes("backup") == backup
  })
}
