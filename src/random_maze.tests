// Makes any maze at all from a seed, including those that the designer would never choose.
import random
import ./chase { Position }
import ./maze { Direction, Edge, Habit, Maze, Side }

pub fn random_maze(
  width: Side,
  height: Side,
  seed: u64,
  habit: Habit = :sideways_first,
) -> (Maze, Position) {
  var rng = random.new(seed), maze = Maze(width, height, habit)
  edges = maze.squares().flat_map(square => Direction.all.map(side => Edge { square, side }))
  wall_percent = rng.between(10, 45)
  for edge in edges {
    if not maze.is_outer(edge) { maze.set_wall(edge, rng.below(100) < wall_percent) }
  }

  outer = edges.filter(edge => maze.is_outer(edge))
  maze.move_exit(outer[rng.below(outer.size)])

  var squares = maze.squares()
  rng.shuffle(edit squares)
  (maze, Position { reader: squares[0], slime: squares[1] })
}
