// Rotates a maze clockwise, along with whatever is in it.
import ./chase { Move, Outcome, Position, move_reader, play, slime_step, take_turn }
import ./lure { lures_slime, moves_slime }
import ./maze { Direction, Edge, Habit, Maze, Square }

part proofs/rotation

pub table Rotation | degrees: Int | is_on_side: Bool {
  upright          | 0            | false
  quarter          | 90           | true
  half             | 180          | false
  three_quarters   | 270          | true
}

// Whether rotating the maze carries one of its squares to this place. It's written without the
// code's helpers.
pub spec fn lands_on(rotation: Rotation, maze: Maze, from: Square, to: Square) -> Bool {
  maze.contains(from) and match rotation {
    :upright => to == from
    :quarter => to.row == from.column and to.column + from.row == maze.height - 1
    :half => to.column + from.column == maze.width - 1 and to.row + from.row == maze.height - 1
    :three_quarters => to.column == from.row and to.row + from.column == maze.width - 1
  }
}

pub spec fn coins_land_on(rotation: Rotation, maze: Maze, from: Position, to: Position) -> Bool {
  lands_on(rotation, maze, from.reader, to.reader)
    and lands_on(rotation, maze, from.slime, to.slime)
}

// Whether the size, the slime's habit, the exit and every wall have turned together.
pub spec fn is_rotated(rotation: Rotation, maze: Maze, rotated: Maze) -> Bool {
  has_rotated_outline(rotation, maze, rotated)
    and every edge: Edge { is_copied(rotation, maze, rotated, edge) }
}

spec fn is_copied(rotation: Rotation, maze: Maze, rotated: Maze, edge: Edge) -> Bool {
  every to: Square {
    if lands_on(rotation, maze, edge.square, to) {
      rotated.has_wall(to, rotation.direction(edge.side)) == maze.has_wall(edge.square, edge.side)
    }
  }
}

spec fn has_rotated_outline(rotation: Rotation, maze: Maze, rotated: Maze) -> Bool {
  is_on_side = rotation is :quarter | :three_quarters
  rotated.width == (if is_on_side { maze.height } else { maze.width })
    and rotated.height == (if is_on_side { maze.width } else { maze.height })
    and (rotated.slime_habit != maze.slime_habit) == is_on_side
    and lands_on(rotation, maze, maze.exit.square, rotated.exit.square)
    and rotated.exit.side == rotation.direction(maze.exit.side)
}

pub spec fn are_rotated(rotation: Rotation, moves: [Move], turned: [Move]) -> Bool {
  turned.size == moves.size and every at, move in moves { turned[at] == rotation.move(move) }
}

// Whether two games have ended in the same way, or go on with their coins on matching squares.
pub spec fn ends_alike(rotation: Rotation, maze: Maze, outcome: Outcome, rotated: Outcome) -> Bool {
  :continues(from) = outcome else return rotated == outcome
  rotated is :continues(to) and coins_land_on(rotation, maze, from, to)
}

pub fn Rotation.direction(self, direction: Direction) -> Direction {
  match self {
    :upright => direction
    :quarter => next_clockwise(direction)
    :half => next_clockwise(next_clockwise(direction))
    :three_quarters => next_clockwise(next_clockwise(next_clockwise(direction)))
  }
}

table next_clockwise(direction: Direction) -> Direction {
  :up    => :right
  :right => :down
  :down  => :left
  :left  => :up
}

pub fn Rotation.move(self, move: Move) -> Move {
  if move is :step(direction) { :step(@direction(direction)) } else { :pause }
}

// Here and below, `maze` is as it lies before it's rotated.
fn Rotation.square(self, maze: Maze, square: Square) -> Square {
  require maze.contains(square)
  claim lands_on(self, maze, square, result)

  (from_right, from_bottom) = (maze.width - 1 - square.column, maze.height - 1 - square.row)
  match self {
    :upright => square
    :quarter => Square { column: from_bottom, row: square.column }
    :half => Square { column: from_right, row: from_bottom }
    :three_quarters => Square { column: square.row, row: from_right }
  }
}

fn Rotation.edge(self, maze: Maze, edge: Edge) -> Edge {
  Edge { square: @square(maze, edge.square), side: @direction(edge.side) }
}

pub fn Rotation.position(self, maze: Maze, position: Position) -> Position {
  claim coins_land_on(self, maze, position, result)

  Position { reader: @square(maze, position.reader), slime: @square(maze, position.slime) }
}

// The slime's habit turns with the walls. Otherwise it would take other steps in a maze that's on
// its side, and that would be another puzzle.
pub fn Rotation.maze(self, maze: Maze) -> Maze {
  claim is_rotated(self, maze, result)

  var rotated = if @is_on_side {
    Maze(maze.height, maze.width, other_habit(maze.slime_habit))
  } else {
    Maze(maze.width, maze.height, maze.slime_habit)
  }

  rotated.move_exit(@edge(maze, maze.exit))
  for row in 0..maze.height {
    invariant is_copied_before(self, maze, rotated, row, 0)

    for column in 0..maze.width {
      // A wall is copied from both of its sides, and the second copy doesn't undo the first.
      invariant is_copied_before(self, maze, rotated, row, column)

      for side in Direction.all {
        @copy_wall(maze, Edge { square: Square { column, row }, side }, edit rotated)
      }
    }
  }

  rotated
}

fn Rotation.copy_wall(self, maze: Maze, edge: Edge, edit rotated: Maze) {
  proved require has_rotated_outline(self, maze, rotated) and maze.contains(edge.square)
  claim has_rotated_outline(self, maze, rotated)
  claim every other: Edge {
    if other == edge or is_copied(self, maze, old rotated, other) {
      is_copied(self, maze, rotated, other)
    }
  }

  if maze.is_outer(edge) { return }
  rotated.set_wall(@edge(maze, edge), maze.has_wall(edge.square, edge.side))
}

table other_habit(habit: Habit) -> Habit {
  :sideways_first   => :up_or_down_first
  :up_or_down_first => :sideways_first
}
