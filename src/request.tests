const plain = Wishes {
  width: 6,
  height: 5,
  level: none,
  turns: none,
  count: none,
  rotate: none,
  seed: 4,
}

fn maze_of(length: Length) -> Request { :maze(Recipe { width: 6, height: 5, length, seed: 4 }) }

test "one maze has a level, which is medium by default, or a length" {
  expect read(plain) == maze_of(:level(:medium))
  expect read(Wishes { ..plain, level: :hard }) == maze_of(:level(:hard))
  turns = each(8..=37)
  expect read(Wishes { ..plain, turns: "{turns}" }) == maze_of(:turns(turns))
}

test "a length has to be one number in range" {
  turns = each("7", "38", "0", "-9", "", "x", "9.0", " 9", "9-20", "99999999999999999999")
  expect read(Wishes { ..plain, turns }) fails :bad_turns(37)
}

test "no level goes with a length or a count, not even the default one" {
  leveled = Wishes { ..plain, level: each(Level.all) }
  expect read(Wishes { ..leveled, turns: "9" }) fails :level_with_lengths
  expect read(Wishes { ..leveled, count: "3" }) fails :level_with_lengths
  expect read(Wishes { ..leveled, turns: "9-20", count: "3" }) fails :level_with_lengths
}

test "by default, a booklet runs from width + height to four times that, or to the limit" {
  (width, height, first, last) =
    each((7, 7, 14, 56), (4, 4, 8, 20), (4, 10, 14, 50), (10, 10, 20, 80))
  expect read(Wishes { ..plain, width, height, count: "2" })
    == :booklet(Plan { width, height, count: 2, first, last, seed: 4 })
}

test "a count has to be a number in range" {
  count = each("1", "21", "0", "-3", "", "x", "3.0", "2-4", "99999999999999999999")
  expect read(Wishes { ..plain, count }) fails :bad_count
}

test "a booklet's lengths have to be two numbers in range" {
  turns =
    each("20", "7-20", "9-38", "38-9", "9-", "-20", "-", "", "9--20", "9-20-30", "9-x", "9 - 20")
  expect read(Wishes { ..plain, count: "2", turns }) fails :bad_range(37)
}

test "a booklet is made just when there's a length for each of its mazes" {
  for count in 2..=20 {
    for first in 8..=37 {
      for last in 8..=37 {
        wishes = Wishes { ..plain, count: "{count}", turns: "{first}-{last}" }
        if first + count <= last + 1 {
          expect read(wishes) == :booklet(Plan { width: 6, height: 5, count, first, last, seed: 4 })
        } else {
          expect read(wishes) fails :too_few_lengths(_, _, _)
        }
      }
    }
  }
}

test "the default lengths can be too few as well" {
  expect read(Wishes { ..plain, width: 4, height: 4, count: "14" }) fails :too_few_lengths(
    14,
    8,
    20,
  )
}

test "a maze or a booklet can be rotated four ways, and keeps the size that was asked for" {
  (rotate, rotation) = each(
    ("0", Rotation.upright),
    ("90", Rotation.quarter),
    ("180", Rotation.half),
    ("270", Rotation.three_quarters),
  )
  expect read(Wishes { ..plain, rotate })
    == :maze(Recipe { width: 6, height: 5, length: :level(:medium), seed: 4, rotation })
  expect read(Wishes { ..plain, rotate, count: "2" })
    == :booklet(Plan { width: 6, height: 5, count: 2, first: 11, last: 37, seed: 4, rotation })
}

test "no other rotation is allowed" {
  rotate = each("45", "360", "450", "-90", "-0", "090", "90.0", " 90", "", "left", "quarter")
  expect read(Wishes { ..plain, rotate }) fails :bad_rotation
  expect read(Wishes { ..plain, rotate, count: "2" }) fails :bad_rotation
}
