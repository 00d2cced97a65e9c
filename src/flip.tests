import ./chase { Position }
import ./drawn { drawn }
import ./maze { Side, max_side }
import ./sketch { square_at }
import ./tabletop { Table }

test "one inner wall tells two mazes apart, but an exit doesn't" (edge: Edge, flip: Flip) {
  empty = Maze(max_side, max_side)
  var maze = copy empty
  if maze.is_outer(edge) { maze.move_exit(edge) } else { maze.set_wall(edge, true) }
  expect have_same_walls(maze, empty, flip) == maze.is_outer(edge)
  expect have_same_walls(empty, maze, flip) == maze.is_outer(edge)
}

fn with_one_wall(width: Side, height: Side, edge: Edge) -> (Maze, Table) {
  var maze = Maze(width, height)
  if not maze.is_outer(edge) { maze.set_wall(edge, true) }
  (maze, drawn(maze, Position { reader: square_at("A1"), slime: square_at("B2") }))
}

test "walls match under some flip just when their pictures do, so a quarter turn doesn't count" {
  (width, height) = each((4, 4), (4, 5), (5, 4), (5, 5))
  mazes = Maze(width, height).squares().flat_map(square => {
    [Direction.right, Direction.down].map(side => with_one_wall(width, height, Edge {
      square,
      side,
    }))
  })

  for (maze, picture) in mazes {
    for (other, other_picture) in mazes {
      expect Flip.all.any(flip => have_same_walls(maze, other, flip))
        == picture.looks_like(other_picture)
    }
  }
}
