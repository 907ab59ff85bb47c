// Saves the game as it's played, in a task of its own, so that no key has to wait for the disk.
import tasks
import ./save { Save }
import ./save_file { Problem, SaveFile }

// The changes of a key that's held down are saved together, at most this often.
const time_between_saves = 100ms

const changed = tasks.Notify.new()

// This is woken when a save has been tried, so that the screen can say how it went.
pub const tried = tasks.Notify.new()

pub shared port Autosave = Progress { offer, take_change, report, problem, take_unsaved }

pub type Progress {
  latest: Save,
  // Whether `latest` has changed since a save was last begun.
  has_changed: Bool = false,
  // Why the last save failed, if it did.
  last_problem: Problem? = none,
}

pub fn Progress.new(take saved: Save) -> Progress { Progress { latest: saved } }

// Says how the game stands now. It's fine to call this when nothing has changed.
pub fn Progress.offer(edit self, take save: Save) {
  if save == @latest { return }
  @latest = save
  @has_changed = true
  changed.wake_all()
}

pub fn Progress.problem(self) -> Problem? { @last_problem }

fn Progress.take_change(edit self) -> Save? {
  if replace(edit @has_changed, false) { @latest } else { none }
}

fn Progress.take_unsaved(edit self) -> Save? {
  if replace(edit @has_changed, false) or @last_problem is not none { @latest } else { none }
}

fn Progress.report(edit self, problem: Problem?) {
  @last_problem = problem
  tried.wake_all()
}

// Saves each change that's offered while `play` runs, and then whatever isn't saved yet.
pub fn during<R>(edit file: SaveFile, play: concurrent fn() -> R) -> R {
  (_, result) = tasks.race(() => save_each_change(edit file), play)
  if Autosave.take_unsaved() is some(save) { try_to_save(edit file, save) }
  result
}

fn save_each_change(edit file: SaveFile) {
  while changed.wait_for_item(() => Autosave.take_change()) is :ok(save) {
    try_to_save(edit file, save)
    _ = tasks.sleep(time_between_saves)
  }
}

fn try_to_save(edit file: SaveFile, save: Save) {
  // This goes ahead even if the player is leaving, or a signal has come.
  as_cleanup(() => file.write(save)) catch problem { return Autosave.report(problem) }
  Autosave.report(none)
}
