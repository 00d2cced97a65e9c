import ./drawn { drawn }
import ./maze { Habit }
import ./random_maze { random_maze }
import ./sketch { hopeless, moves_of, one_lure, sketch }
import ./tabletop { Table }

fn judge(drawing: Str) -> Puzzle {
  (maze, start) = sketch(drawing)
  Puzzle(maze, start)
}

test "a maze that needs a lure is accepted, with its key" {
  expect judge(one_lure).key == moves_of("left right right right down right")
}

test "a rotated puzzle has the same escape, in the directions of the rotated sheet" {
  (rotation, key) = each(
    (Rotation.upright, "left right right right down right"),
    (Rotation.quarter, "up down down down left down"),
    (Rotation.half, "right left left left up left"),
    (Rotation.three_quarters, "down up up up right up"),
  )
  rotated = judge(one_lure).rotated(rotation)
  expect rotated.key == moves_of(key)
  expect Puzzle(rotated.maze, rotated.start).key.size == 6
}

test "a maze with no escape is rejected" { expect judge(hopeless) fails :no_escape }

// Going left and then up is caught, but going up and then left isn't.
test "a maze is rejected if just one of its shortest walks succeeds" {
  drawing = """
    +---+---+---+---+
            | S     |
    +   +   +   +   +
    |     R         |
    +   +   +   +   +
    |               |
    +   +   +   +   +
    |               |
    +---+---+---+---+
    """
  expect judge(drawing) fails :walking_succeeds
}

test "a maze is rejected if a mere corner holds the slime" {
  drawing = """
    +---+---+---+---+
    |     R         |
    +   +---+   +   +
    |       |
    +   +   +   +   +
    |     S         |
    +   +   +   +   +
    |               |
    +---+---+---+---+
    """
  expect judge(drawing) fails :needs_no_lure
}

// The program once printed this maze, for --seed 3 --width 10 --height 5.
test "a maze is rejected if the slime need only sit in the pocket where it starts" {
  drawing = """
    +---+---+---+---+---+---+---+---+---+---+
    |           |                           |
    +   +---+   +   +   +   +---+   +   +---+
    |       |           |                   |
    +---+   +---+   +   +   +---+   +   +   +
    | S |           |         R |           |
    +   +   +   +   +   +   +   +   +---+   +
    |           |       |       |   |       |
    +   +---+   +   +   +---+   +---+   +   +
    |       |   |   |   |               |   |
    +---+   +---+---+---+---+---+---+---+---+
    """
  expect judge(drawing) fails :needs_no_lure
}

test "a maze is accepted if the slime has to be lured back into the pocket where it starts" {
  drawing = """
    +---+---+---+---+---+---+
    |                     S |
    +   +   +   +   +   +---+
    |       |               |
    +   +---+   +   +---+   +
                            |
    +   +   +---+   +   +   +
    |   |       |   |   |   |
    +---+   +---+   +   +---+
    |           |   |       |
    +   +   +   +---+   +   +
    |   |   |   |   |       |
    +   +---+   +   +   +   +
    | R |           |       |
    +---+   +   +   +   +   +
    |           |           |
    +---+---+---+---+---+---+
    """
  expect judge(drawing).key.size == 28
}

type Verdict = accepted(turns: Int) | rejected(Rejection)

fn verdict_on(maze: Maze, start: Position) -> Verdict {
  puzzle = Puzzle(maze, start) catch Rejection(reason) { return :rejected(reason) }
  :accepted(puzzle.key.size)
}

fn models_verdict(table: Table) -> Verdict {
  if not table.can_win(Int.max_value()) { return :rejected(:no_escape) }
  var turns = 1
  while not table.can_win(turns) { turns += 1 }
  if not table.can_win(turns - 1, has_slime: false) { return :rejected(:walking_succeeds) }
  if table.can_win(Int.max_value(), may_lure: false) { return :rejected(:needs_no_lure) }
  :accepted(turns)
}

// The claims say that an accepted maze is good. This also shows that a good one is accepted.
test "the tabletop model gives the same verdict on thousands of random mazes" {
  set_time_limit(120s)
  habit = each(Habit.all)
  var verdicts = List<Verdict>()
  for seed in 0..4000 {
    (maze, start) = random_maze(4 + seed % 3, 4 + seed % 2, u64(seed), habit)
    table = drawn(maze, start)
    verdict = verdict_on(maze, start)
    expect (seed, verdict) == (seed, models_verdict(table))
    expect (seed, maze.is_connected()) == (seed, table.is_connected())
    verdicts.push(verdict)
  }

  expect verdicts.count(verdict => verdict is :accepted(_)) >= 10
  expect Rejection.all.all(reason => verdicts.count(verdict => verdict == :rejected(reason)) >= 10)
}
