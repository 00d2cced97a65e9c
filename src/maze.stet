// A grid of squares, with walls between some of them and one gap in the outer wall.

// Coins wouldn't fit on the squares of a larger maze, once it's printed on one page.
pub const max_side = 10

pub type Side = Int where 4 <= it <= max_side
type Coordinate = Int where 0 <= it < max_side

// Columns count from the left, and rows from the top.
pub data Square { column: Coordinate, row: Coordinate }

pub table Direction | dx: Int | dy: Int {
  left              | -1      | 0
  right             | 1       | 0
  up                | 0       | -1
  down              | 0       | 1
}

// One of a square's four sides.
pub data Edge { square: Square, side: Direction }

// Each inner wall is stored once, so that it blocks both ways.
pub type Maze {
  pub readonly width: Side,
  pub readonly height: Side,
  pub readonly exit: Edge,
  inner_walls: [Bool; 2 * max_side * max_side] = [false; 2 * max_side * max_side],
}

// Returns a maze that has only its outer wall, with the exit to the left of the first square.
pub fn Maze.new(width: Side, height: Side) -> Maze {
  Maze { width, height, exit: Edge { square: Square { column: 0, row: 0 }, side: :left } }
}

pub fn Maze.squares(self) -> List<Square> {
  List.filled_by(@width * @height, at => Square { column: at % @width, row: at / @width })
}

pub fn Maze.contains(self, square: Square) -> Bool {
  square.column < @width and square.row < @height
}

// Returns the next square in this direction, whether or not there's a wall in between.
pub fn Maze.neighbor(self, square: Square, direction: Direction) -> Square? {
  column = square.column + direction.dx
  row = square.row + direction.dy
  if 0 <= column < @width and 0 <= row < @height { Square { column, row } } else { none }
}

pub fn Maze.is_outer(self, edge: Edge) -> Bool { @neighbor(edge.square, edge.side) is none }

pub fn Maze.has_wall(self, square: Square, side: Direction) -> Bool {
  other = @neighbor(square, side) else return Edge { square, side } != @exit
  @inner_walls[wall_index(square, other)]
}

// Returns the square that one step leads to, or none if it meets a wall or leaves the maze.
pub fn Maze.step(self, square: Square, direction: Direction) -> Square? {
  if @has_wall(square, direction) { none } else { @neighbor(square, direction) }
}

pub fn Maze.is_pocket(self, square: Square) -> Bool {
  Direction.all.count(side => @has_wall(square, side)) == 3
}

pub fn Maze.inner_wall_count(self) -> Int { @inner_walls.count(is_present => is_present) }

// Whether every square can be walked to from the exit.
pub fn Maze.is_connected(self) -> Bool {
  var found = Set.of([@exit.square]), unvisited: List<Square> = [@exit.square]
  while unvisited.pop() is some(square) {
    for direction in Direction.all {
      if @step(square, direction) is some(next) and not found.has(next) {
        found.add(next)
        unvisited.push(next)
      }
    }
  }

  found.size == @width * @height
}

pub fn Maze.set_wall(edit self, edge: Edge, is_present: Bool) {
  other = @neighbor(edge.square, edge.side) else panic("the outer wall can't be edited")
  @inner_walls[wall_index(edge.square, other)] = is_present
}

pub fn Maze.move_exit(edit self, edge: Edge) {
  require @is_outer(edge)

  @exit = edge
}

// Returns where the wall between two neighbors is stored, whichever of them comes first.
fn wall_index(a: Square, b: Square) -> Int {
  upper_left = min(a.row, b.row) * max_side + min(a.column, b.column)
  2 * upper_left + if a.row == b.row { 0 } else { 1 }
}
