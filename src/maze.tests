fn at(column: Coordinate, row: Coordinate) -> Square { Square { column, row } }

fn walled_edges(maze: Maze) -> List<Edge> {
  maze.squares()
    .flat_map(square => Direction.all.map(side => Edge { square, side }))
    .filter(edge => maze.has_wall(edge.square, edge.side))
}

test "the outer wall has one gap, wherever the exit is" {
  var maze = Maze(5, 4)
  expect walled_edges(maze).size == 17 and not maze.has_wall(at(0, 0), :left)

  maze.move_exit(Edge { square: at(4, 3), side: :down })
  expect walled_edges(maze).size == 17 and not maze.has_wall(at(4, 3), :down)
  expect maze.step(at(4, 3), :down) is none
}

test "a wall blocks both ways, and blocks nothing else" (edge: Edge) {
  var maze = Maze(max_side, max_side)
  other = maze.neighbor(edge.square, edge.side) else return
  outer_count = walled_edges(maze).size

  maze.set_wall(edge, true)
  expect maze.step(edge.square, edge.side) is none
  expect Direction.all.all(side => maze.step(other, side) != edge.square)
  expect walled_edges(maze).size == outer_count + 2

  maze.set_wall(edge, false)
  expect maze.step(edge.square, edge.side) == other
}

test "a pocket has three walls, and a fourth cuts it off" {
  var maze = Maze(4, 4)
  corner = at(3, 3)
  expect not maze.is_pocket(corner)

  maze.set_wall(Edge { square: corner, side: :left }, true)
  expect maze.is_pocket(corner) and maze.is_connected()

  maze.set_wall(Edge { square: corner, side: :up }, true)
  expect not maze.is_pocket(corner) and not maze.is_connected()
}
