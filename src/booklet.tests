const small = Plan { width: 4, height: 4, count: 4, first: 8, last: 19, seed: 1 }

test "the lengths rise evenly from the first to the last, rounded down" {
  expect design(small).entries.map(entry => entry.puzzle.key.size) == [8, 11, 15, 19]
}

test "each maze can be made alone, and a plan always gives the same booklet" {
  made = design(small)
  expect made.entries.all(entry => designer.design(entry.recipe) == entry.puzzle)
  expect design(small) == made
  expect design(Plan { ..small, seed: 2 }).entries != made.entries
}

test "the mazes are picked again if two are twins" {
  set_time_limit(120s)
  plan = Plan { ..small, count: 13, last: 20, seed: 9 }
  var rng = random.new(plan.seed)
  expect has_twins(pick_entries(plan, edit rng))
  expect not has_twins(design(plan).entries)
}

test "a rotated booklet has the same mazes, even if they had to be picked again" {
  set_time_limit(120s)
  plan = Plan { ..small, count: 13, last: 20, seed: 9 }
  expect design(Plan { ..plan, rotation: :quarter }).entries.map(entry => entry.puzzle)
    == design(plan).entries.map(entry => entry.puzzle.rotated(:quarter))
}

test "a rotated booklet has the same mazes, even if one had to be replaced" {
  set_time_limit(120s)
  plan = Plan { ..small, count: 3, first: 18, last: 20, seed: 21 }
  expect design(Plan { ..plan, rotation: :three_quarters }).entries.map(entry => entry.puzzle)
    == design(plan).entries.map(entry => entry.puzzle.rotated(:three_quarters))
}

test "each repeat is replaced by a maze of its length, and no later maze loses its place to one" {
  set_time_limit(120s)
  var rng = random.new(1)
  first = entry_for(small, 0, 1)
  upside_down = Entry { ..first, puzzle: first.puzzle.rotated(:half) }

  // The last maze is the very one that would be tried first in place of the second.
  last = entry_for(small, 1, pick_seed(edit rng))
  var entries: List<Entry> = [first, upside_down, first, last]
  rng = random.new(1)
  replace_repeats(small, edit entries, edit rng)

  expect entries[0] == first and entries[3] == last
  expect entries[1..3].map(entry => entry.puzzle.key.size) == [11, 15]
  for at, entry in entries { expect not repeats_any(entry, entries[..at]) }
}
