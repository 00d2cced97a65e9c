import ./recipe { Level }
import ./rotation { Rotation }

const usual = Recipe { width: 7, height: 7, length: :level(:medium), seed: 1 }

test "a recipe always gives the same maze, and another seed gives another" {
  small = Recipe { ..usual, width: 5, height: 5 }
  expect design(small) == design(small)
  expect design(small).maze != design(Recipe { ..small, seed: 2 }).maze
}

test "each level gets a key of its own length, which lures the slime more than once" {
  set_time_limit(120s)
  recipe = Recipe { ..usual, length: :level(each(Level.all)) }
  made = design(recipe)
  expect made.key.size == recipe.wanted_turns()
  expect pockets_used(made.maze, replay(made.maze, made.start, made.key)) >= 2
}

test "even the smallest and narrowest mazes come out whole" {
  set_time_limit(120s)
  (width, height) = each((4, 4), (4, 10), (10, 4))
  made = design(Recipe { width, height, length: :level(each(Level.easy, Level.hard)), seed: 0 })
  expect made.maze.width == width and made.maze.height == height
  expect made.maze.is_connected() and made.maze.is_outer(made.maze.exit)
  expect made.start.reader != made.start.slime
  expect made.maze.squares().has(made.start.reader) and made.maze.squares().has(made.start.slime)
}

test "the smallest maze can be made at every length" {
  set_time_limit(120s)
  turns = each(8..=20)
  made = design(Recipe { width: 4, height: 4, length: :turns(turns), seed: each(u64(0), 1) })
  expect made.key.size == turns and made.maze.is_connected()
}

test "the designer starts again if an attempt misses the chosen length" {
  recipe = Recipe { width: 4, height: 4, length: :turns(20), seed: 1 }
  var rng = random.new(recipe.seed)
  expect anneal(recipe, edit rng) is none
  expect design(recipe).key.size == 20
}

test "a rotated recipe gives the same maze rotated" {
  rotation = each(Rotation.quarter, Rotation.half, Rotation.three_quarters)
  upright = Recipe { ..usual, width: 5, height: 4 }
  expect design(Recipe { ..upright, rotation }) == design(upright).rotated(rotation)
}
