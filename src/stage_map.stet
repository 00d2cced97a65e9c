// Draws one stage of the key: the maze, with both routes and the number of each turn.
import markup
import ./board { Point, center_of, square_size }
import ./maze { Edge, Maze, Square }
import ./replay { Turn }
import ./stages { reader_route, slime_route }

// The slime often follows the reader, so each route keeps to its own corner of the squares.
const reader_lane = -18
const slime_lane = 18
const coin_scale = 0.72

// `first` is the number of the stage's first turn.
pub fn draw(maze: Maze, stage: [Turn], first: Int, ends_outside: Bool) -> Html {
  var reader_points = reader_route(stage).map(square => in_lane(square, reader_lane))
  slime_points = slime_route(stage).map(square => in_lane(square, slime_lane))

  var reader_stops: Html = "", slime_stops: Html = ""
  for at, turn in stage {
    if turn.after.reader != turn.before.reader {
      reader_stops.add(stop(in_lane(turn.after.reader, reader_lane), first + at))
    }

    if turn.after.slime != turn.before.slime {
      slime_stops.add(stop(in_lane(turn.after.slime, slime_lane), first + at))
    }
  }

  if ends_outside {
    outside = beyond(maze.exit)
    reader_points.push(outside)
    reader_stops.add(stop(outside, first + stage.size))
  }

  traps = stage.filter(turn => turn.traps_slime(maze)).map(turn => turn.after.slime)
  exit_arrow: Html = if ends_outside { "" } else { board.exit_arrow(maze.exit) }
  """
    {board.draw(maze, traps)}{exit_arrow}{labels(maze)}
    <g class='for-slime'>{route(slime_points)}</g>
    <g class='for-reader'>{route(reader_points)}{reader_stops}</g>
    <g class='for-slime'>{slime_stops}</g>
    {board.reader_coin(reader_points[0], coin_scale)}{board.slime_coin(slime_points[0], coin_scale)}
    """
}

// Returns a name such as B3, for the second column and the third row.
pub fn name_of(square: Square) -> Text { "{column_letter(square.column)}{square.row + 1}" }

fn column_letter(column: Int) -> Char { Char('A' + u8(column)) }

fn in_lane(square: Square, lane: Int) -> Point {
  center_of(square).moved(:right, lane).moved(:down, lane)
}

// Returns the point just outside the gap that's in line with the reader's lane.
fn beyond(exit: Edge) -> Point {
  lane_outward = reader_lane * (exit.side.dx + exit.side.dy)
  in_lane(exit.square, reader_lane).moved(exit.side, 80 - lane_outward)
}

fn route(points: [Point]) -> Html {
  corners = points.map(point => "{point.x},{point.y}").join(" ")
  "<polyline class='route' points='{corners}'/>\n"
}

fn stop(at: Point, number: Int) -> Html {
  """
    <circle class='stop' cx='{at.x}' cy='{at.y}' r='23'/>
    <text class='stop-number' x='{at.x}' y='{at.y + 11}'>{number}</text>

    """
}

// The letters and numbers go along sides that don't have the exit.
fn labels(maze: Maze) -> Html {
  var drawing: Html = ""
  letters_y = if maze.exit.side is :up { maze.height * square_size + 46 } else { -20 }
  for column in 0..maze.width {
    x = center_of(Square { column, row: 0 }).x
    drawing.add("<text class='label' x='{x}' y='{letters_y}'>{column_letter(column)}</text>\n")
  }

  numbers_x = if maze.exit.side is :left { maze.width * square_size + 34 } else { -34 }
  for row in 0..maze.height {
    y = center_of(Square { column: 0, row }).y + 13
    drawing.add("<text class='label' x='{numbers_x}' y='{y}'>{row + 1}</text>\n")
  }

  drawing
}
