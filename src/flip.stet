// Compares two mazes' walls, even if one is mirrored or upside down. Only a booklet needs this.
import ./maze { Direction, Edge, Maze, is_on_border }

// The ways to lay a maze down that one habit plays alike. A quarter turn isn't among them.
pub type Flip = as_it_lies | left_to_right | top_to_bottom | half_turn

// Whether flipping the maze carries one edge to the other.
spec fn flips_onto(flip: Flip, maze: Maze, from: Edge, to: Edge) -> Bool {
  across = if flip is :left_to_right | :half_turn {
    from.square.column + to.square.column == maze.width - 1 and to.side.dx == -from.side.dx
  } else {
    to.square.column == from.square.column and to.side.dx == from.side.dx
  }

  down = if flip is :top_to_bottom | :half_turn {
    from.square.row + to.square.row == maze.height - 1 and to.side.dy == -from.side.dy
  } else {
    to.square.row == from.square.row and to.side.dy == from.side.dy
  }

  across and down
}

// Whether, once `a` is flipped, one maze has an inner wall where the other has none. Their exits
// don't count.
pub spec fn walls_differ(a: Maze, b: Maze, flip: Flip) -> Bool {
  any from: Edge {
    a.contains(from.square) and not is_on_border(a.width, a.height, from) and any to: Edge {
      flips_onto(flip, a, from, to)
        and a.has_wall(from.square, from.side) != b.has_wall(to.square, to.side)
    }
  }
}

// Compares the inner walls of two mazes of one size, once `a` is flipped.
pub fn have_same_walls(a: Maze, b: Maze, flip: Flip) -> Bool {
  claim result or walls_differ(a, b, flip)

  for square in a.squares() {
    for side in Direction.all {
      if a.is_outer(Edge { square, side }) { continue }
      image = flipped(a, Edge { square, side }, flip)
      if a.has_wall(square, side) != b.has_wall(image.square, image.side) { return false }
    }
  }

  true
}

fn flipped(maze: Maze, edge: Edge, flip: Flip) -> Edge {
  require maze.contains(edge.square)
  claim flips_onto(flip, maze, edge, result)

  var image = edge
  if flip is :left_to_right | :half_turn {
    image.square.column = maze.width - 1 - edge.square.column
    if edge.side is :left | :right { image.side = opposite(edge.side) }
  }

  if flip is :top_to_bottom | :half_turn {
    image.square.row = maze.height - 1 - edge.square.row
    if edge.side is :up | :down { image.side = opposite(edge.side) }
  }

  image
}

table opposite(direction: Direction) -> Direction {
  :left  => :right
  :right => :left
  :up    => :down
  :down  => :up
}
