import system { FakeDisk }
import ./helpers { one_seat_for_two }

with Fs, Disk, FileInfo, FileControl = FakeDisk.new()

// Ada, Bo and Cy take these seats of Sunny Side, counted from 0.
fn seated(seats: [Size]) -> App {
  var app = App.new()
  for seat in seats { app.games[0].choose_seat(seat) }
  app
}

fn saved_at(path: Path, app: App) -> SaveFile {
  var file = open(path).0
  file.write(Save.of(app))
  file
}

test "a missing or empty file is a new game, and what's written comes back" {
  if each(true, false) { Fs.files["save"] = [] }
  expect open("save").1 == App.new()
  _ = saved_at("save", seated([0, 1]))
  expect open("save").1 == seated([0, 1]) and Fs.files.keys() == ["save"]
}

test "a damaged file is refused, and left as it was" {
  good = Save.of(seated([0])).encode()
  contents = each(
    copy "hello".bytes,
    copy good[..good.size / 2],
    one_seat_for_two(),
    List.filled(good.size, u8(0)),
    good + List.filled(max_bytes, u8(0)),
  )
  Fs.files["save"] = contents
  expect open("save") fails :damaged
  expect Fs.files == Map.of_pairs([("save", contents)])
}

test "a save that can't be read or made is refused, and nothing is left behind" {
  io.make_folders("folder")
  expect open("folder") fails :failed(:is_folder)
  expect open("/dev/null") fails :failed(:not_file)
  expect open("nowhere/save") fails :failed(:missing)
  Fs.free_bytes = 0
  expect open("save") fails :failed(:full)
  expect io.list_names(".") == ["folder"]
}

test "a save is in use under any name, however often it's written, until it's let go" {
  file_details.make_symlink("save", "link")
  var file = open("link").0
  for seat in 0..3 {
    expect open("save") fails :in_use
    expect open("link") fails :in_use
    file.write(Save.of(seated([seat])))
  }

  _ = take file
  expect open("save").1 == seated([2]) and file_details.link_target("link") == "save".bytes
}

test "whichever call fails in a write, the save is whole, and the next write works" {
  var file = saved_at("save", seated([0]))
  Fs.failing_calls = [each(0..60)]
  file.write(Save.of(seated([0, 1]))) catch _ {}
  Fs.failing_calls = []
  expect [seated([0]), seated([0, 1])].any(app => Fs.files["save"] == Save.of(app).encode())

  file.write(Save.of(seated([2])))
  expect open("save") fails :in_use
  _ = take file
  expect open("save").1 == seated([2])
}

test "wherever the disk goes away in two writes running, the game still knows its own save" {
  var file = saved_at("save", seated([0]))
  for seat in [1, 2] {
    Fs.failing_calls = [each(0..60)] + List.filled(60, 0)
    file.write(Save.of(seated([seat]))) catch _ {}
    Fs.failing_calls = []
  }

  file.write(Save.of(seated([3])))
  expect Fs.files["save"] == Save.of(seated([3])).encode()
}

test "whichever change to the disk fails in a write, the save is still in use" {
  var file = saved_at("save", seated([0]))
  Fs.failing_changes = [each(0..12)]
  file.write(Save.of(seated([0, 1]))) catch _ {}
  Fs.failing_changes = []
  expect open("save") fails :in_use
  _ = take file
}

test "a power cut in mid-save leaves the save before or the save after" {
  var file = saved_at("save", seated([0])), has_saved = true
  Disk.power_loss_after = each(0..12)
  file.write(Save.of(seated([0, 1]))) catch _ { has_saved = false }
  _ = take file
  Disk.restart(each(0..10))
  Disk.power_loss_after = -1
  (_, app) = open("save")
  expect app == seated([0, 1]) or (app == seated([0]) and not has_saved)
}

test "a save that's removed during play is made again, unless another copy has taken its name" {
  var first = saved_at("save", seated([0]))
  io.remove("save")
  first.write(Save.of(seated([1])))
  expect open("save") fails :in_use

  io.remove("save")
  (seat, problem) = each((1, Problem.in_use), (2, Problem.changed))
  second = saved_at("save", seated([seat]))
  expect first.write(Save.of(seated([3]))) fails problem
  _ = take second
  expect open("save").1 == seated([seat])
}

test "a file that takes the save's place during play is left alone, damaged or not" {
  var file = saved_at("save", seated([0]))
  io.save("save", "hello")
  expect file.write(Save.of(seated([1]))) fails :damaged
  expect Fs.files["save"] == "hello".bytes

  io.save("save", Save.of(seated([2])).encode())
  file_details.chmod("save", each(0o600, 0o400))
  expect file.write(Save.of(seated([1]))) fails :changed
  expect Fs.files["save"] == Save.of(seated([2])).encode()
}

test "a link that's removed during play no longer leads the game to its file" {
  file_details.make_symlink("first", "save")
  var file = saved_at("save", seated([0]))
  io.remove("save")
  file.write(Save.of(seated([1])))
  expect Fs.files["first"] == Save.of(seated([0])).encode()
  expect Fs.files["save"] == Save.of(seated([1])).encode()
}

test "behind a longer chain of links than the system follows, a save fails and changes nothing" {
  var file = saved_at("save", seated([0]))
  for index in 0..41 {
    next = system.any_path("link {index}")
    io.rename("save", next)
    file_details.make_symlink(next, "save")
  }

  expect file.write(Save.of(seated([1]))) fails :failed(_)
  expect Fs.files == Map.of_pairs([("link 0", Save.of(seated([0])).encode())])
}

type Seat = Int where 0 <= it < 4

type Contents =
  | last_save
  | first_save
  | another_game(Seat)
  | last_save_with_bit_changed(u16)
  | last_save_and(List<u8>)
  | only(List<u8>)

// What the game, or someone in another shell, does to the save.
type Act =
  | game_saves(Seat)
  | copy_over(Contents)
  | move_over(Contents)
  | remove
  | move_away_and_link
  | link_to(Contents?)

// Any more could chain more links than the system follows, which has a test of its own.
type Acts = List<Act> where it.size < 40

fn Contents.bytes(self, first: List<u8>, last: List<u8>) -> List<u8> {
  match self {
    :last_save => last
    :first_save => first
    :another_game(seat) => Save.of(seated([seat])).encode()
    :last_save_with_bit_changed(at) => {
      var changed = copy last
      changed[Int(at) % last.size] ^= 1
      changed
    }
    :last_save_and(more) => last + more
    :only(contents) => contents
  }
}

fn found_at(path: Path) -> List<u8> {
  io.read(path) catch io.Error { reason: :missing, .. } { [] }
}

// Every link and file in the folder, apart from the file that the save's name leads to.
fn bystanders() -> Map<Text, List<u8>> {
  var found = Map<Text, List<u8>>()
  for entry in io.list(".") {
    path: Path = "./{entry.name}"
    if entry.stat.kind is :link {
      found[entry.name] = file_details.link_target(path)
    } else if not io.is_same_file(path, "save") {
      found[entry.name] = io.read(path)
    }
  }

  found
}

// Saves, which has to work just if the file is missing, is empty or holds `last`. Returns what the
// game has then last read or written.
fn expect_only_its_own_is_replaced(edit file: SaveFile, save: Save, last: List<u8>) -> List<u8> {
  (before, others) = (found_at("save"), bystanders())
  var refusal = ""
  file.write(save) catch problem { refusal = "{problem}" }
  expect bystanders() == others
  if before.is_empty() or before == last {
    expect refusal == "" and found_at("save") == save.encode()
    expect open("save") fails :in_use
    return save.encode()
  }

  expect found_at("save") == before
  expect refusal.contains(if Save.decode(before) is none { "damaged" } else { "changed" })
  last
}

test "whatever is done to the save, the game writes over just what it last read or wrote" (
  starts_as_link: Bool,
  acts: Acts,
) {
  if starts_as_link { file_details.make_symlink("first", "save") }
  var file = open("save").0
  first = found_at("save")
  var last = copy first
  for index, act in acts + [:game_saves(0)] {
    elsewhere = system.any_path("other {index}")
    match act {
      :game_saves(seat) => {
        last = expect_only_its_own_is_replaced(edit file, Save.of(seated([seat])), last)
      }
      :copy_over(contents) => file_changes.create("save").add(contents.bytes(first, last))
      :move_over(contents) => {
        io.save(elsewhere, contents.bytes(first, last))
        io.rename(elsewhere, "save")
      }
      :remove => io.remove("save")
      :move_away_and_link => {
        if io.exists("save") { io.rename("save", elsewhere) }
        file_details.make_symlink(elsewhere, "save")
      }
      :link_to(contents) => {
        if contents is some(target) { io.save(elsewhere, target.bytes(first, last)) }
        io.remove("save")
        file_details.make_symlink(elsewhere, "save")
      }
    }
  }
}
