// A picture of a bus has a letter for each seat, from the front: C, W, T or G for a mood, and a dot
// for an empty seat. Each passenger's number is the seat that they start in.

fn bus_of(picture: Str) -> Bus {
  var bus = Bus.new(picture.size)
  for seat, letter in picture.bytes {
    if Mood.all.first_where(mood => mood.title[0] == letter) is some(mood) {
      bus.board(Rider { passenger: seat, mood }, seat)
    }
  }

  bus
}

fn Bus.picture(self) -> Text {
  var picture = ""
  for seat in @seats {
    picture.add(if seat is some(rider) { rider.mood.title[..1] } else { "." })
  }

  picture
}

// The bus after each step of its reshuffle.
fn reshuffle(picture: Str) -> Text {
  var bus = bus_of(picture), pictures = List<Text>()
  while bus.advance() { pictures.push(bus.picture()) }
  pictures.join(" ")
}

test "each row of the table changes a mood" {
  expect reshuffle("CT") == "WT"
  expect reshuffle("WW") == "TW"
  expect reshuffle("TG") == "GG"
  expect reshuffle("GC") == "CC"
}

test "a mood passes down the bus in both directions, front first" {
  expect reshuffle("GGCGG") == "GCCGG CCCGG CCCCG CCCCC"
}

test "a mood doesn't cross an empty seat" { expect reshuffle("G.CC") == "" }

test "a mood changes only once at a stop" {
  // Temper turns to Gloom, and then stays so, though it's beside Cheer.
  expect reshuffle("TGC") == "GGC GCC"
}

test "a step names the neighbor who caused it" {
  expect bus_of(".GC").next_step() == Step {
    rider: Rider { passenger: 1, mood: :gloom },
    seat: 1,
    action: :change(Rider { passenger: 2, mood: :cheer }),
  }
}

test "an empty bus is settled" { expect reshuffle(each("", "...")) == "" }
