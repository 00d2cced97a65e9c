// Rotates a maze clockwise, along with whatever is in it.
import ./chase { Move, Position }
import ./maze { Axis, Direction, Edge, Maze, Square }

pub table Rotation | degrees: Int | is_on_side: Bool {
  upright          | 0            | false
  quarter          | 90           | true
  half             | 180          | false
  three_quarters   | 270          | true
}

// Returns what a footer ends with.
pub fn Rotation.option(self) -> Text {
  if self is :upright { "" } else { " --rotate {@degrees}" }
}

pub fn Rotation.direction(self, direction: Direction) -> Direction {
  match self {
    :upright => direction
    :quarter => next_clockwise(direction)
    :half => next_clockwise(next_clockwise(direction))
    :three_quarters => next_clockwise(next_clockwise(next_clockwise(direction)))
  }
}

table next_clockwise(direction: Direction) -> Direction {
  :up    => :right
  :right => :down
  :down  => :left
  :left  => :up
}

pub fn Rotation.move(self, move: Move) -> Move {
  if move is :step(direction) { :step(@direction(direction)) } else { :pause }
}

// Here and below, `maze` is as it lies before it's rotated.
fn Rotation.square(self, maze: Maze, square: Square) -> Square {
  require maze.contains(square)

  (from_right, from_bottom) = (maze.width - 1 - square.column, maze.height - 1 - square.row)
  match self {
    :upright => square
    :quarter => Square { column: from_bottom, row: square.column }
    :half => Square { column: from_right, row: from_bottom }
    :three_quarters => Square { column: square.row, row: from_right }
  }
}

fn Rotation.edge(self, maze: Maze, edge: Edge) -> Edge {
  Edge { square: @square(maze, edge.square), side: @direction(edge.side) }
}

pub fn Rotation.position(self, maze: Maze, position: Position) -> Position {
  Position { reader: @square(maze, position.reader), slime: @square(maze, position.slime) }
}

// The slime's habit turns with the walls. Otherwise it would take other steps in a maze that's on
// its side, and that would be another puzzle.
pub fn Rotation.maze(self, maze: Maze) -> Maze {
  var rotated = if @is_on_side {
    Maze(maze.height, maze.width, other_axis(maze.preferred))
  } else {
    Maze(maze.width, maze.height, maze.preferred)
  }

  rotated.move_exit(@edge(maze, maze.exit))
  for square in maze.squares() {
    for side in Direction.all {
      edge = Edge { square, side }
      if not maze.is_outer(edge) {
        rotated.set_wall(@edge(maze, edge), maze.has_wall(square, side))
      }
    }
  }

  rotated
}

table other_axis(axis: Axis) -> Axis {
  :sideways   => :up_or_down
  :up_or_down => :sideways
}
