// The file that holds the save, which one running copy has to itself.
//
// The lock is on the save itself, so it holds through a symbolic link too, and nothing is left
// beside it. A copy takes a file by locking it exclusively, and then holds it by a shared lock.
// That lets it lock each new save while that's still a draft, and then again under its real name,
// with no moment in which another copy could take it.
import file_changes
import file_details
import io
import system
import ./app { App }
import ./routes { routes }
import ./save { Save }

// A save is a few kilobytes. This keeps a huge file from using up the memory.
const max_bytes = 1 << 20

pub type Problem = damaged | changed | in_use | failed(system.FsError)

pub Problem is Shown {
  fn text(self) -> LogLine {
    match self {
      :damaged => "it's damaged"
      :changed => "it was changed from outside this game"
      :in_use => "it's in use by another copy of the game"
      :failed(reason) => "{reason}"
    }
  }
}

pub type SaveFile {
  // As the player gave it. Where it leads can change during play.
  name: Path,
  // This is kept open just for its lock, which keeps other copies out.
  locked: io.File,
  // What this copy last read or wrote there.
  own: List<u8>,
  // What it was writing when a commit failed, which may still have given the draft its name.
  maybe_own: List<u8>? = none,
}

// Takes the save at `name`, which is made if it's missing, and returns the games that are in it.
pub fn open(name: Path) -> (SaveFile, App) fails Problem {
  // Opening never changes a file, so one that's refused stays as it was. It only makes a missing
  // one.
  claim never uses files except [files.read, io.save_new_private, io.open_to_write, Disk.lock]

  claim if succeeds {
    last read_contents returned found and result.0.own == found and result.0.maybe_own is none
  }

  {
    path = file_details.resolve_link(name)
    if not io.exists(path) { make(path) }
    locked = lock_if_unused(path)
    own = read_contents(locked)
    app = games_in(own) else fail Problem.damaged
    (SaveFile { name, locked, own }, app)
  } catch io.Error(e) {
    fail Problem.failed(e.reason)
  }
}

// Replaces the save, whole or not at all. Anything that this copy didn't put there is left alone.
pub fn SaveFile.write(edit self, save: Save) fails Problem {
  // The draft takes the save's place only once it has been written in full.
  claim before file_changes.PendingFile.commit(draft) {
    Disk.write_at(draft.file, 0, _) returned :done
  }

  claim if succeeds { file_changes.PendingFile.commit returned _ }

  // It takes the place of nothing but an empty file or this copy's own.
  claim before file_changes.PendingFile.commit(_) {
    last io.exists returned false
      or (last read_contents returned found and (found.is_empty() or (old self).is_own(found)))
  }

  // Nothing becomes this copy's own but what it writes.
  claim every contents: List<u8> {
    if @is_own(contents) { Save.decode(contents) == save or (old self).is_own(contents) }
  }

  // Once a save has worked, no earlier one counts.
  claim if succeeds { Save.decode(@own) == save and @maybe_own is none }

  {
    path = file_details.resolve_link(@name)
    if io.exists(path) { @reclaim(path) }
    @replace(path, save.encode())
  } catch io.Error(e) {
    fail Problem.failed(e.reason)
  }
}

// Takes charge of the file that's now at `path`. Fails unless it's empty or this copy's own.
fn SaveFile.reclaim(edit self, path: Path) {
  found = read_contents(file_details.open_regular_file(path))
  if @reason_to_keep(found) is some(problem) { fail problem }

  // After a failed commit, this shows which of the two saves is there.
  if not found.is_empty() { @set_own(found) }

  // Another file may have been moved into the save's place, and the lock didn't come with it.
  if not is_at(@locked, path) { @locked = lock_if_unused(path) }
}

// Why what was found in the save's place mustn't be written over. Returns none if it may be.
fn SaveFile.reason_to_keep(self, found: List<u8>) -> Problem? {
  if found.is_empty() or found == @own or found == @maybe_own { return none }

  // It's someone else's, and is called damaged just if the game would refuse to start with it.
  if games_in(found) is none { :damaged } else { :changed }
}

// Writes a draft beside `path`, and then puts it in that file's place.
fn SaveFile.replace(edit self, path: Path, contents: List<u8>) {
  file_details.with_parent(path, (folder, name) => {
    file_changes.with_uncommitted_file_in(folder, name, file_changes.SaveOptions {}, draft => {
      lock(draft.file, :shared)
      if Disk.write_at(draft.file, 0, contents) is :failed(e) { fail Problem.failed(e) }
      @commit(draft, path, contents)
    })
  })
}

// The draft's lock ends with the draft, so this locks the save again under its real name.
fn SaveFile.commit(edit self, draft: file_changes.PendingFile, path: Path, contents: List<u8>) {
  draft.commit() catch e {
    // The draft may have been given its name even so. Whichever save is there is this copy's.
    @maybe_own = contents
    @locked = lock_again(path)
    fail e
  }

  @set_own(contents)
  @locked = lock_again(path)
}

// Records what the file is now known to hold, so that no other save counts as this copy's own.
fn SaveFile.set_own(edit self, take contents: List<u8>) { (@own, @maybe_own) = (contents, none) }

fn make(path: Path) {
  io.save_new_private(path, Save.of(App.new()).encode(), wait: 0s) catch e {
    // If another copy is starting too, and got there first, the save is that one's.
    fail if e.reason is :exists | :busy { Problem.in_use } else { Problem.failed(e.reason) }
  }
}

// Locks a file that this copy doesn't have yet. Fails with `in_use` if another copy has it.
fn lock_if_unused(path: Path) -> io.File {
  // This refuses a pipe or a device, which could keep the game waiting, before it's opened.
  _ = file_details.open_regular_file(path)
  file = io.open_to_write(path, create: false)
  lock(file.handle, :exclusive)

  // Another copy has saved since the file was opened, and holds the new one.
  if not is_at(file, path) { fail Problem.in_use }
  lock(file.handle, :shared)
  file
}

// Adds a lock on a file that this copy has already, so it doesn't ask whether the file is in use.
fn lock_again(path: Path) -> io.File {
  file = file_details.open_regular_file(path)
  lock(file.handle, :shared)
  file
}

fn lock(file: system.OpenFile, mode: system.Lock) {
  match Disk.lock(file, 0, 1, mode) {
    :done => {}
    :failed(:busy) => fail Problem.in_use
    :failed(reason) => fail Problem.failed(reason)
  }
}

fn is_at(file: io.File, path: Path) -> Bool {
  file_details.metadata(path, follow: true) is some(found)
    and found.is_same_file(file_details.metadata_of(file))
}

fn read_contents(file: io.File) -> List<u8> {
  file.read_all(max_bytes) catch io.Error { reason: :too_large, .. } { fail Problem.damaged }
}

// The games that a file holds. Returns none if it's damaged.
fn games_in(contents: [u8]) -> App? {
  if contents.is_empty() { return App.new() }
  Save.decode(contents)?.restore(routes)
}

spec fn SaveFile.is_own(self, contents: List<u8>) -> Bool {
  contents == @own or contents == @maybe_own
}
