// Why a game in a rotated maze goes just as it does in the maze itself.
part of rotation

// The walls of the squares before this one, in reading order, are in place.
spec fn is_copied_before(
  rotation: Rotation,
  maze: Maze,
  rotated: Maze,
  row: Int,
  column: Int,
) -> Bool {
  has_rotated_outline(rotation, maze, rotated) and every edge: Edge {
    if edge.square.row < row or (edge.square.row == row and edge.square.column < column) {
      is_copied(rotation, maze, rotated, edge)
    }
  }
}

proof fn slime_steps_alike(
  rotation: Rotation,
  maze: Maze,
  rotated: Maze,
  from: Position,
  to: Position,
) {
  require is_rotated(rotation, maze, rotated) and coins_land_on(rotation, maze, from, to)
  claim lands_on(
    rotation,
    maze,
    slime_step(maze, from.slime, from.reader),
    slime_step(rotated, to.slime, to.reader),
  )
}

proof fn turn_goes_alike(
  rotation: Rotation,
  maze: Maze,
  rotated: Maze,
  from: Position,
  to: Position,
  move: Move,
) {
  require is_rotated(rotation, maze, rotated) and coins_land_on(rotation, maze, from, to)
  claim ends_alike(
    rotation,
    maze,
    move_reader(maze, from, move),
    move_reader(rotated, to, rotation.move(move)),
  )
  claim ends_alike(
    rotation,
    maze,
    take_turn(maze, from, move),
    take_turn(rotated, to, rotation.move(move)),
  )

  :continues(moved) = move_reader(maze, from, move) else return
  :continues(moved_too) = move_reader(rotated, to, rotation.move(move)) else return

  // The slime's first steps match, and so its second ones begin on matching squares.
  slime_steps_alike(rotation, maze, rotated, moved, moved_too)
  midway = Position { ..moved, slime: slime_step(maze, moved.slime, moved.reader) }
  midway_too = Position {
    ..moved_too,
    slime: slime_step(rotated, moved_too.slime, moved_too.reader),
  }

  slime_steps_alike(rotation, maze, rotated, midway, midway_too)
}

proof fn pockets_stay(rotation: Rotation, maze: Maze, rotated: Maze, from: Square, to: Square) {
  require is_rotated(rotation, maze, rotated) and lands_on(rotation, maze, from, to)
  claim maze.is_pocket(from) == rotated.is_pocket(to)
}

pub proof fn plays_alike(
  rotation: Rotation,
  maze: Maze,
  rotated: Maze,
  from: Position,
  to: Position,
  moves: [Move],
  turned: [Move],
) {
  require is_rotated(rotation, maze, rotated) and coins_land_on(rotation, maze, from, to)
  require are_rotated(rotation, moves, turned)
  claim ends_alike(rotation, maze, play(:real, maze, from, moves), play(:real, rotated, to, turned))
  claim ends_alike(
    rotation,
    maze,
    play(:without_slime, maze, from, moves),
    play(:without_slime, rotated, to, turned),
  )
  claim moves_slime(maze, from, moves) == moves_slime(rotated, to, turned)
  claim lures_slime(maze, from, moves) == lures_slime(rotated, to, turned)

  last = moves.last() else return
  (earlier, earlier_too) = (moves[..moves.size - 1], turned[..turned.size - 1])
  plays_alike(rotation, maze, rotated, from, to, earlier, earlier_too)
  if play(:real, maze, from, earlier) is :continues(a)
      and play(:real, rotated, to, earlier_too) is :continues(b) {
    turn_goes_alike(rotation, maze, rotated, a, b, last)
    pockets_stay(rotation, maze, rotated, a.slime, b.slime)
  }

  if play(:without_slime, maze, from, earlier) is :continues(a)
      and play(:without_slime, rotated, to, earlier_too) is :continues(b) {
    turn_goes_alike(rotation, maze, rotated, a, b, last)
  }
}
