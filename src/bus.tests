// A picture of a bus has a letter for each seat, from the front: C, W, T or G for a mood, and a dot
// for an empty seat. Each passenger's number is the seat that they start in.

fn bus_of(picture: Str) -> Bus {
  var bus = Bus.new(picture.size)
  for seat, letter in picture.bytes {
    if Mood.all.first_where(mood => mood.title[0] == letter) is some(mood) {
      bus.board(Rider { passenger: seat, mood }, seat)
    }
  }

  bus
}

fn Bus.picture(self) -> Text {
  var picture = ""
  for seat in @seats {
    picture.add(if seat is some(rider) { rider.mood.title[..1] } else { "." })
  }

  picture
}

// The bus after each step of its reshuffle.
fn reshuffle(picture: Str) -> Text {
  var bus = bus_of(picture), pictures = List<Text>()
  while bus.advance() { pictures.push(bus.picture()) }
  pictures.join(" ")
}

test "each row of the table changes a mood" {
  expect reshuffle("CT") == "WT"
  expect reshuffle("WW") == "TW"
  expect reshuffle("TG") == "GG"
  expect reshuffle("GC") == "CC"
}

test "a mood passes down the bus in both directions, front first" {
  expect reshuffle("GGCGG") == "GCCGG CCCGG CCCCG CCCCC"
}

test "a mood doesn't cross an empty seat" { expect reshuffle("G.CC") == "" }

test "a mood changes only once at a stop" {
  // Temper turns to Gloom, and then stays so, though it's beside Cheer.
  expect reshuffle("TGC") == "GGC GCC"
}

test "a step names the neighbor who caused it" {
  expect bus_of(".GC").next_step() == Step {
    rider: Rider { passenger: 1, mood: :gloom },
    seat: 1,
    action: :change(Rider { passenger: 2, mood: :cheer }),
  }
}

test "if both neighbors would cause a change, the one ahead is named" {
  expect bus_of("CGC").next_step()?.action == :change(Rider { passenger: 0, mood: :cheer })
}

test "an empty bus is settled" { expect reshuffle(each("", "...")) == "" }

test "each mood moves away from what it dislikes" {
  expect reshuffle("C..G") == "..CG ..CC"
  expect reshuffle("WT..") == ".T.W"
  expect reshuffle("TW..") == ".W.T"
  expect reshuffle("GW..") == ".W.G"
}

test "a mover takes the nearest better seat, even one behind" {
  expect reshuffle(".GGGGW..") == ".GGG.W.G"
}

test "a tie goes toward the front, and the step says so" {
  expect reshuffle("W..C..W") == "WC....W"
  expect bus_of("W..C..W").next_step()?.action
    == :move(Move { to: 1, ahead: none, behind: none, tied_with: 5 })
}

test "a free seat that's as near, but no better, isn't a tie" {
  expect bus_of("W..C...").next_step()?.action
    == :move(Move { to: 1, ahead: none, behind: none, tied_with: none })
}

test "a mover isn't their own neighbor" {
  expect reshuffle("WT.") == "W.T"
  expect reshuffle(".C.") == ""
}

test "a seat that's better will do, though it isn't perfect" {
  expect bus_of("TWT.").nearest_better_seat(:worry, 1) == 3
}

test "with no better seat, an uncomfortable passenger stays" { expect reshuffle("TT") == "" }

test "nobody moves twice, even if the new seat is spoiled" {
  // Temper gets away, but lonely Cheer follows, is rattled, and can't leave either.
  expect reshuffle("TW.....C") == ".W.T...C .W.TC... .W.TW..."
}

// A plain version of the reshuffle, on pictures. It's written from the rules as the player reads
// them, and calls none of the code.

fn model_neighbors(seats: [u8], seat: Int) -> List<u8> {
  [seat - 1, seat + 1].filter_map(each_side => seats.get(each_side)).filter(other => other != '.')
}

fn model_discomfort(letter: u8, neighbors: [u8]) -> Int {
  match letter {
    'C' => if neighbors.is_empty() { 1 } else { 0 }
    'W' => neighbors.count(other => other == 'T')
    'G' => neighbors.count(other => other == 'W')
    else => neighbors.size
  }
}

fn model_change(seats: [u8], changed: [Bool]) -> (Int, u8)? {
  for seat, letter in seats {
    for row in ["CTW", "WWT", "TGG", "GCC"] {
      if not changed[seat] and letter == row[0] and model_neighbors(seats, seat).has(row[1]) {
        return (seat, row[2])
      }
    }
  }

  none
}

fn model_move(seats: [u8], moved: [Bool]) -> (Int, Int)? {
  for from, letter in seats {
    if letter == '.' or moved[from] { continue }
    var without = copy seats, better = List<Int>()
    without[from] = '.'
    now = model_discomfort(letter, model_neighbors(without, from))
    for to, other in seats {
      if other == '.' and model_discomfort(letter, model_neighbors(without, to)) < now {
        better.push(to)
      }
    }

    if better.min_by(to => ((to - from).abs(), to)) is some(to) { return (from, to) }
  }

  none
}

fn model_reshuffle(picture: Str) -> Text {
  var seats = copy picture.bytes, pictures = List<Text>()
  var changed = List.filled(seats.size, false), moved = List.filled(seats.size, false)
  loop {
    if model_change(seats, changed) is some((seat, letter)) {
      (seats[seat], changed[seat]) = (letter, true)
    } else if model_move(seats, moved) is some((from, to)) {
      seats.swap(from, to)
      changed.swap(from, to)
      moved[to] = true
    } else {
      return pictures.join(" ")
    }

    pictures.push(seats.utf8_lossy())
  }
}

test "every bus of up to six seats reshuffles as the plain version does" {
  var pictures: List<Text> = [""]
  for _ in 0..6 {
    pictures = pictures.flat_map(front => ".CWTG".char_list().map(letter => "{front}{letter}"))
    for picture in pictures {
      expect (picture, reshuffle(picture)) == (picture, model_reshuffle(picture))
    }
  }
}

test "a full-size bus reshuffles as the plain version does" (seats: [Mood?; 8]) {
  picture = seats.map(seat => if seat is some(mood) { mood.title[..1] } else { "." }).join("")
  expect reshuffle(picture) == model_reshuffle(picture)
}
