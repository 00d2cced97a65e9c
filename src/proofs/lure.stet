// Why an escape with no lure would also be an escape in the game without lures.
part of lure

// If the slime sits through this move, the position that it leads to has been found.
spec fn is_followed(maze: Maze, found: List<Position>, position: Position, move: Move) -> Bool {
  if take_turn(maze, position, move) is :continues(next) and next.slime == position.slime {
    found.has(next)
  } else {
    true
  }
}

spec fn is_covered(maze: Maze, found: List<Position>, position: Position) -> Bool {
  every move: Move { is_followed(maze, found, position, move) }
}

proof fn same_until_lured(maze: Maze, start: Position, unmoved: List<Position>, moves: [Move]) {
  require unmoved.has(start) and every position in unmoved { is_covered(maze, unmoved, position) }
  claim lures_slime(maze, start, moves)
    or play(:without_lures(unmoved), maze, start, moves) == play(:real, maze, start, moves)
  claim if play(:real, maze, start, moves) is :continues(position) {
    moves_slime(maze, start, moves) or (unmoved.has(position) and position.slime == start.slime)
  }

  last = moves.last() else return
  earlier = moves[..moves.size - 1]
  same_until_lured(maze, start, unmoved, earlier)
  if play(:real, maze, start, earlier) is :continues(position) and unmoved.has(position) {
    prove is_followed(maze, unmoved, position, last)
  }
}
