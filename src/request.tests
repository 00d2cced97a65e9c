const plain = Wishes { width: 6, height: 5, level: none, turns: none, seed: 4 }

fn maze_of(length: Length) -> Recipe { Recipe { width: 6, height: 5, length, seed: 4 } }

test "one maze has a level, which is medium by default, or a length" {
  expect read(plain) == maze_of(:level(:medium))
  expect read(Wishes { ..plain, level: :hard }) == maze_of(:level(:hard))
  turns = each(8..=37)
  expect read(Wishes { ..plain, turns: "{turns}" }) == maze_of(:turns(turns))
}

test "a length has to be one number in range" {
  turns = each("7", "38", "0", "-9", "", "x", "9.0", " 9", "9-20", "99999999999999999999")
  expect read(Wishes { ..plain, turns }) fails :bad_turns(37)
}

test "no level goes with a length, not even the default one" {
  expect read(Wishes { ..plain, level: each(Level.all), turns: "9" }) fails :level_with_lengths
}
