// All of a game that stays the same while it's played: a grid of squares, the walls between some of
// them, the one gap in the outer wall, and the habit of the slime that lives there.

// Coins wouldn't fit on the squares of a larger maze, once it's printed on one page.
pub const max_side = 10

pub type Side = Int where 4 <= it <= max_side
type Coordinate = Int where 0 <= it < max_side

// Columns count from the left, and rows from the top.
pub data Square { column: Coordinate, row: Coordinate }

pub table Direction | dx: Int | dy: Int {
  left              | -1      | 0
  right             | 1       | 0
  up                | 0       | -1
  down              | 0       | 1
}

// Which way the slime tries first. It's kept with the walls because it has to rotate with them.
pub type Habit = sideways_first | up_or_down_first

// One of a square's four sides.
pub data Edge { square: Square, side: Direction }

// Each inner wall is stored once, so that it blocks both ways.
pub type Maze {
  pub readonly width: Side,
  pub readonly height: Side,
  pub readonly exit: Edge,
  pub readonly slime_habit: Habit,
  inner_walls: [Bool; 2 * max_side * max_side] = [false; 2 * max_side * max_side],
}
  claim is_on_border(@width, @height, @exit)

// These three say where things are on the page, without the code's helpers or Direction's table.
pub spec fn is_beside(from: Square, side: Direction, to: Square) -> Bool {
  match side {
    :left => to.row == from.row and to.column == from.column - 1
    :right => to.row == from.row and to.column == from.column + 1
    :up => to.column == from.column and to.row == from.row - 1
    :down => to.column == from.column and to.row == from.row + 1
  }
}

pub spec fn is_on_border(width: Int, height: Int, edge: Edge) -> Bool {
  edge.square.column < width and edge.square.row < height and match edge.side {
    :left => edge.square.column == 0
    :right => edge.square.column == width - 1
    :up => edge.square.row == 0
    :down => edge.square.row == height - 1
  }
}

// Whether two edges are the same line, seen from one square or from the two that it divides.
pub spec fn is_same_line(a: Edge, b: Edge) -> Bool {
  a == b or (is_beside(a.square, a.side, b.square) and is_beside(b.square, b.side, a.square))
}

// A wall blocks both ways.
pub proof fn walls_have_two_sides(maze: Maze, a: Edge, b: Edge) {
  require maze.contains(a.square) and maze.contains(b.square) and is_same_line(a, b)

  claim maze.has_wall(a.square, a.side) == maze.has_wall(b.square, b.side)
}

// Returns a maze that has only its outer wall, with the exit to the left of the first square.
pub fn Maze.new(width: Side, height: Side, habit: Habit = :sideways_first) -> Maze {
  claim result.width == width and result.height == height and result.slime_habit == habit
  claim every edge: Edge {
    if result.contains(edge.square) and not is_on_border(width, height, edge) {
      not result.has_wall(edge.square, edge.side)
    }
  }

  exit = Edge { square: Square { column: 0, row: 0 }, side: :left }
  Maze { width, height, exit, slime_habit: habit }
}

pub fn Maze.squares(self) -> List<Square> {
  List.filled_by(@width * @height, at => Square { column: at % @width, row: at / @width })
}

pub fn Maze.contains(self, square: Square) -> Bool {
  square.column < @width and square.row < @height
}

// Returns the next square in this direction, whether or not there's a wall in between.
pub fn Maze.neighbor(self, square: Square, direction: Direction) -> Square? {
  claim every other: Square {
    (result == other) == (@contains(other) and is_beside(square, direction, other))
  }

  column = square.column + direction.dx
  row = square.row + direction.dy
  if 0 <= column < @width and 0 <= row < @height { Square { column, row } } else { none }
}

pub fn Maze.is_outer(self, edge: Edge) -> Bool {
  claim if @contains(edge.square) { result == is_on_border(@width, @height, edge) }

  @neighbor(edge.square, edge.side) is none
}

pub fn Maze.has_wall(self, square: Square, side: Direction) -> Bool {
  // The outer wall is whole, but for the exit.
  claim if is_on_border(@width, @height, Edge { square, side }) {
    result == (Edge { square, side } != @exit)
  }

  other = @neighbor(square, side) else return Edge { square, side } != @exit
  @inner_walls[wall_index(square, other)]
}

// Returns the square that one step leads to, or none if it meets a wall or leaves the maze.
pub fn Maze.step(self, square: Square, direction: Direction) -> Square? {
  if @has_wall(square, direction) { none } else { @neighbor(square, direction) }
}

pub fn Maze.is_pocket(self, square: Square) -> Bool {
  // A pocket has one way in, and walls on its other sides.
  claim result == any opening: Direction {
    every side: Direction { @has_wall(square, side) == (side != opening) }
  }

  Direction.all.count(side => @has_wall(square, side)) == 3
}

pub fn Maze.inner_wall_count(self) -> Int { @inner_walls.count(is_present => is_present) }

// Whether every square can be walked to from the exit.
pub fn Maze.is_connected(self) -> Bool {
  var found = Set.of([@exit.square]), unvisited: List<Square> = [@exit.square]
  while unvisited.pop() is some(square) {
    for direction in Direction.all {
      if @step(square, direction) is some(next) and not found.has(next) {
        found.add(next)
        unvisited.push(next)
      }
    }
  }

  found.size == @width * @height
}

pub fn Maze.set_wall(edit self, edge: Edge, is_present: Bool) {
  require @contains(edge.square)
  claim @width == old @width and @height == old @height and @exit == old @exit
  claim @slime_habit == old @slime_habit

  // This wall changes, on both of its sides, and no other does.
  claim every other: Edge {
    if @contains(other.square) {
      was_present = (old self).has_wall(other.square, other.side)
      @has_wall(other.square, other.side)
        == if is_same_line(edge, other) { is_present } else { was_present }
    }
  }

  other = @neighbor(edge.square, edge.side) else panic("the outer wall can't be edited")
  @inner_walls[wall_index(edge.square, other)] = is_present
}

pub fn Maze.move_exit(edit self, edge: Edge) {
  require @contains(edge.square) and @is_outer(edge)
  claim identical(self, Maze { ..old self, exit: edge })

  @exit = edge
}

// Returns where the wall between two neighbors is stored, whichever of them comes first.
fn wall_index(a: Square, b: Square) -> Int {
  upper_left = min(a.row, b.row) * max_side + min(a.column, b.column)
  2 * upper_left + if a.row == b.row { 0 } else { 1 }
}
