// Lets tests draw a maze as text. R is the reader, S is the slime, and the gap is the exit.
import ./chase { Move, Position }
import ./maze { Direction, Edge, Habit, Maze, Square }

pub fn sketch(drawing: Str, habit: Habit = :sideways_first) -> (Maze, Position) {
  lines = drawing.lines()
  var maze = Maze(lines[0].size / 4, lines.size / 2, habit)
  for square in maze.squares() {
    for side in Direction.all {
      edge = Edge { square, side }
      is_wall = mark(lines, square, side.dx, side.dy) != ' '
      if not maze.is_outer(edge) {
        maze.set_wall(edge, is_wall)
      } else if not is_wall {
        maze.move_exit(edge)
      }
    }
  }

  (maze, Position { reader: find_coin(maze, lines, 'R'), slime: find_coin(maze, lines, 'S') })
}

// Lines may end early, where the exit is on the right.
fn mark(lines: [Str], square: Square, dx: Int, dy: Int) -> u8 {
  lines[2 * square.row + 1 + dy].get(4 * square.column + 2 + 2 * dx) else ' '
}

fn find_coin(maze: Maze, lines: [Str], letter: u8) -> Square {
  maze.squares().first_where(square => mark(lines, square, 0, 0) == letter)
    else panic("the sketch lacks a coin")
}

// Reads a name such as B3, which is in the second column and the third row.
pub fn square_at(name: Str) -> Square {
  Square { column: Int(name[0] - 'A'), row: (name[1..].to_int() else panic("bad row")) - 1 }
}

// Reads moves such as "left pause up".
pub fn moves_of(words: Str) -> List<Move> {
  words.words().map(word => {
    if word == "pause" {
      Move.pause
    } else {
      :step(Direction.from_name(word) else panic("bad move"))
    }
  })
}

// The reader has to step left, so that the slime follows into the pocket at B2.
pub const one_lure = """
  +---+---+---+---+
  |     R         |
  +   +---+   +   +
  |       |
  +   +---+   +   +
  |     S         |
  +   +   +   +   +
  |               |
  +---+---+---+---+
  """

// The same maze, a quarter turn clockwise. Its slime has to prefer going up or down.
pub const one_lure_on_its_side = """
  +---+---+---+---+
  |               |
  +   +   +   +   +
  |     S |   | R |
  +   +   +---+   +
  |               |
  +   +   +   +   +
  |               |
  +---+---+   +---+
  """

pub const hopeless = """
  +---+---+---+---+
  | R             |
  +   +   +   +   +
  |
  +   +   +   +   +
  |               |
  +   +   +   +   +
  |             S |
  +---+---+---+---+
  """
