import ./drawn { drawn }
import ./maze { Side }
import ./random_maze { random_maze }

test "a drawing has a maze's walls and no others" (width: Side, height: Side, seed: u64) {
  (maze, start) = random_maze(width, height, seed)
  table = drawn(maze, start)
  expect table.size == (100 * width, 100 * height)
  expect table.you == spot_of(start.reader) and table.slime == spot_of(start.slime)

  var wall_middles = Set<(Int, Int)>()
  for square in maze.squares() {
    (x, y) = spot_of(square)
    for (side, middle) in [
      (Direction.left, (x - 50, y)),
      (Direction.right, (x + 50, y)),
      (Direction.up, (x, y - 50)),
      (Direction.down, (x, y + 50)),
    ] {
      if maze.has_wall(square, side) { wall_middles.add(middle) }
    }
  }

  expect table.wall_middles == wall_middles
}

fn spot_of(square: Square) -> (Int, Int) { (100 * square.column + 50, 100 * square.row + 50) }
