// The four moods, and the table of what each does to its neighbors. The screen prints its table
// from these same rows.

pub table Mood | title: Str {
  cheer        | "Cheer"
  worry        | "Worry"
  temper       | "Temper"
  gloom        | "Gloom"
}

// What makes a seat uncomfortable.
pub type Dislike = being_alone | any_neighbor | neighbor(Mood)

// A passenger who sits beside the mood `beside` takes on the mood `becomes`.
pub data Rule { beside: Mood, becomes: Mood, dislike: Dislike }

pub table rule_for(mood: Mood) -> Rule {
  :cheer  => Rule { beside: :temper, becomes: :worry, dislike: :being_alone }
  :worry  => Rule { beside: :worry, becomes: :temper, dislike: :neighbor(:temper) }
  :temper => Rule { beside: :gloom, becomes: :gloom, dislike: :any_neighbor }
  :gloom  => Rule { beside: :cheer, becomes: :cheer, dislike: :neighbor(:worry) }
}

// The table's changes of mood, as README.md gives them.
claim every mood: Mood {
  (mood, rule_for(mood).beside, rule_for(mood).becomes) is (:cheer, :temper, :worry)
    | (:worry, :worry, :temper)
    | (:temper, :gloom, :gloom)
    | (:gloom, :cheer, :cheer)
}

// Every change can be seen.
claim every mood: Mood { rule_for(mood).becomes != mood }

// A seat suits a passenger better than another if this is lower there. 0 is comfortable.
pub type Discomfort = Int where 0 <= it <= 2

// Whether `mood` minds sitting next to `other`, which is none for an empty seat.
pub fn minds(mood: Mood, other: Mood?) -> Bool {
  match rule_for(mood).dislike {
    :being_alone => false
    :any_neighbor => other is not none
    :neighbor(disliked) => other == disliked
  }
}

pub fn discomfort(mood: Mood, ahead: Mood?, behind: Mood?) -> Discomfort {
  if rule_for(mood).dislike is :being_alone and ahead is none and behind is none { return 1 }
  (if minds(mood, ahead) { 1 } else { 0 }) + (if minds(mood, behind) { 1 } else { 0 })
}

// The table's last column, in the words that the player reads.
claim every ahead: Mood?, behind: Mood? {
  (discomfort(:cheer, ahead, behind) > 0) == (ahead is none and behind is none)
    and (discomfort(:worry, ahead, behind) > 0) == (ahead == :temper or behind == :temper)
    and (discomfort(:temper, ahead, behind) > 0) == (ahead is not none or behind is not none)
    and (discomfort(:gloom, ahead, behind) > 0) == (ahead == :worry or behind == :worry)
}

// Two unwelcome neighbors are worse than one, and nothing else makes one bad seat worse than
// another.
claim every mood: Mood, ahead: Mood?, behind: Mood? {
  (discomfort(mood, ahead, behind) == 2) == match mood {
    :cheer => false
    :worry => ahead == :temper and behind == :temper
    :temper => ahead is not none and behind is not none
    :gloom => ahead == :worry and behind == :worry
  }
}

test "the moods change in one circle" {
  var mood = Mood.cheer
  for expected in [Mood.worry, Mood.temper, Mood.gloom, Mood.cheer] {
    mood = rule_for(mood).becomes
    expect mood == expected
  }
}

test "two unwelcome neighbors are worse than one" {
  expect discomfort(:temper, :cheer, :worry) == 2 and discomfort(:temper, none, :worry) == 1
  expect discomfort(:worry, :temper, :temper) == 2 and discomfort(:worry, :temper, :gloom) == 1
  expect discomfort(:gloom, :worry, :worry) == 2 and discomfort(:gloom, :gloom, :worry) == 1
}

test "any company will do for Cheer" {
  expect discomfort(:cheer, none, none) == 1
  expect discomfort(:cheer, each(Mood.all), none) == 0
}
