// Why a rotated puzzle keeps the rules: any game in it is one of the puzzle's own, rotated.
part of puzzle

// What Puzzle claims of every list of moves.
spec fn keeps_rules(maze: Maze, start: Position, turns: Int, moves: [Move]) -> Bool {
  if escapes(:real, maze, start, moves) {
    turns <= moves.size
      and lures_slime(maze, start, moves)
      and not is_shortest_walk(maze, start, moves)
  } else {
    true
  }
}

table opposite(rotation: Rotation) -> Rotation {
  :upright        => :upright
  :quarter        => :three_quarters
  :half           => :half
  :three_quarters => :quarter
}

proof fn rules_carry_over(
  puzzle: Puzzle,
  rotation: Rotation,
  maze: Maze,
  start: Position,
  turned: List<Move>,
) {
  require is_rotated(rotation, puzzle.maze, maze)
  require coins_land_on(rotation, puzzle.maze, puzzle.start, start)
  claim keeps_rules(maze, start, puzzle.key.size, turned)

  moves = turned.map(move => opposite(rotation).move(move))
  plays_alike(rotation, puzzle.maze, maze, puzzle.start, start, moves, turned)
  if not is_shortest_walk(maze, start, turned) { return }

  prove every walk: List<Move> {
    if escapes(:without_slime, puzzle.maze, puzzle.start, walk) { moves.size <= walk.size }
  } by {
    plays_alike(
      rotation,
      puzzle.maze,
      maze,
      puzzle.start,
      start,
      walk,
      walk.map(move => rotation.move(move)),
    )
  }
}
