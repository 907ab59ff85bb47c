// Saves the game as it's played, in a task of its own, so that no key has to wait for the disk.
import screen_io { ScreenIo }
import tasks
import ./save { Save }
import ./save_file { Problem, SaveFile }

// The changes of a key that's held down are saved together, at most this often.
const time_between_saves = 100ms

const changed = tasks.Notify.new()

// This is woken when a save has been tried, so that the screen can say how it went.
pub const tried = tasks.Notify.new()

pub shared port Autosave = Progress {
  offer,
  take_change,
  report,
  problem,
  retry_if_failed,
  is_idle,
}

pub type Progress {
  latest: Save,
  // Whether `latest` is waiting for a save to begin.
  is_due: Bool = false,
  is_saving: Bool = false,
  // Why the last save failed, if it did.
  last_problem: Problem? = none,
}

pub fn Progress.new(take saved: Save) -> Progress { Progress { latest: saved } }

// Says how the game stands now. It's fine to call this when nothing has changed.
pub fn Progress.offer(edit self, take save: Save) {
  if save == @latest { return }
  @latest = save
  @is_due = true
  changed.wake_all()
}

pub fn Progress.problem(self) -> Problem? { @last_problem }

fn Progress.take_change(edit self) -> Save? {
  if not @is_due { return none }
  (@is_due, @is_saving) = (false, true)
  @latest
}

fn Progress.retry_if_failed(edit self) {
  if @last_problem is none { return }
  @is_due = true
  changed.wake_all()
}

fn Progress.is_idle(self) -> Bool { not @is_due and not @is_saving }

fn Progress.report(edit self, problem: Problem?) {
  @is_saving = false
  @last_problem = problem
  tried.wake_all()
}

// Saves each change that's offered while `play` runs, and then whatever isn't saved yet.
pub fn during<R>(edit file: SaveFile, play: concurrent fn() -> R) -> R {
  (_, result) = tasks.race(() => save_each_change(edit file), play)
  Autosave.retry_if_failed()
  if Autosave.take_change() is some(save) { try_to_save(edit file, save) }
  result
}

// The screen to play on inside `during`. Nothing can be saved while the game is suspended, so
// Ctrl-Z waits until whatever isn't saved yet has been tried.
pub data SavingScreen {}

pub SavingScreen is ScreenIo {
  forward size, palette, is_full_screen, hold, release, draw, write, read, wait_for_resize

  fn suspend(self) -> ScreenIo.suspend {
    Autosave.retry_if_failed()
    _ = tried.wait_until(() => Autosave.is_idle())
    ScreenIo.suspend()
  }
}

fn save_each_change(edit file: SaveFile) {
  while changed.wait_for_item(() => Autosave.take_change()) is :ok(save) {
    try_to_save(edit file, save)
    _ = tasks.sleep(time_between_saves)
  }
}

fn try_to_save(edit file: SaveFile, save: Save) {
  // This goes ahead even if the player is leaving, or a signal has come.
  as_cleanup(() => file.write(save)) catch problem { return Autosave.report(problem) }
  Autosave.report(none)
}
