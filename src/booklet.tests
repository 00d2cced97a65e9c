const small = Plan { width: 4, height: 4, count: 4, first: 8, last: 19, seed: 1 }

test "the lengths rise evenly from the first to the last, rounded down" {
  expect design(small).entries.map(entry => entry.puzzle.key.size) == [8, 11, 15, 19]
}

test "each maze can be made alone, and a plan always gives the same booklet" {
  made = design(small)
  expect made.entries.all(entry => designer.design(entry.recipe) == entry.puzzle)
  expect design(small) == made
  expect design(Plan { ..small, seed: 2 }).entries != made.entries
}

test "a plan's command gives all of it" {
  expect Plan { ..small, height: 5 }.command()
    == "slime --seed 1 --width 4 --height 5 --count 4 --turns 8-19"
  expect Plan { ..small, height: 5, rotation: :quarter }.command()
    == "slime --seed 1 --width 4 --height 5 --count 4 --turns 8-19 --rotate 90"
}

test "the mazes are drawn again if two have the same walls" {
  set_time_limit(120s)
  plan = Plan { ..small, count: 13, last: 20, seed: 9 }
  var rng = random.new(plan.seed)
  expect repeats_walls(draw_entries(plan, edit rng))
  expect not repeats_walls(design(plan).entries)
}

test "a rotated booklet has the same mazes, even if they had to be drawn again" {
  set_time_limit(120s)
  plan = Plan { ..small, count: 13, last: 20, seed: 9 }
  expect design(Plan { ..plan, rotation: :quarter }).entries.map(entry => entry.puzzle)
    == design(plan).entries.map(entry => entry.puzzle.rotated(:quarter))
}
