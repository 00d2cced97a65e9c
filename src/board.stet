// Draws a maze and the things on it, with the maze's top left corner at the origin.
import markup
import ./chase { Position }
import ./maze { Direction, Edge, Maze, Square }
import ./paper { Frame }

pub const square_size = 100

// Room around the maze, for the exit's arrow.
const border = 60

pub data Point { x: Int, y: Int }

pub fn center_of(square: Square) -> Point {
  Point {
    x: square.column * square_size + square_size / 2,
    y: square.row * square_size + square_size / 2,
  }
}

pub fn Point.moved(self, direction: Direction, length: Int) -> Point {
  Point { x: @x + direction.dx * length, y: @y + direction.dy * length }
}

pub fn bounds(maze: Maze) -> Frame {
  Frame {
    x: -border,
    y: -border,
    width: maze.width * square_size + 2 * border,
    height: maze.height * square_size + 2 * border,
  }
}

// The squares in `traps` are tinted.
pub fn draw(maze: Maze, traps: [Square] = []) -> Html {
  var floors: Html = "", walls: Html = ""
  for square in maze.squares() {
    floors.add(floor(square, traps.has(square)))
    for side in Direction.all {
      edge = Edge { square, side }

      // An inner wall is drawn by the square that's above it or to its left.
      is_ours = side is :right | :down or maze.is_outer(edge)
      if is_ours and maze.has_wall(square, side) { walls.add(wall(edge)) }
    }
  }

  "{floors}{walls}"
}

pub fn exit_arrow(exit: Edge) -> Html {
  "<g class='for-reader'>{arrow(center_of(exit.square).moved(exit.side, 56), exit.side, 44)}</g>\n"
}

pub fn floor(square: Square, is_trap: Bool = false) -> Html {
  is_shaded = (square.column + square.row) % 2 == 1
  class = if is_trap { "floor trap" } else if is_shaded { "floor shaded" } else { "floor" }
  (x, y) = (square.column * square_size, square.row * square_size)
  "<rect class='{class}' x='{x}' y='{y}' width='{square_size}' height='{square_size}'/>\n"
}

pub fn wall(edge: Edge) -> Html {
  half = square_size / 2
  middle = center_of(edge.square).moved(edge.side, half)
  along: Direction = if edge.side is :left | :right { :down } else { :right }
  (from, to) = (middle.moved(along, -half), middle.moved(along, half))
  "<line class='wall' x1='{from.x}' y1='{from.y}' x2='{to.x}' y2='{to.y}'/>\n"
}

pub fn arrow(tail: Point, direction: Direction, length: Int) -> Html {
  tip = tail.moved(direction, length)
  neck = tip.moved(direction, -14)
  (dx, dy) = (14 * direction.dy, 14 * direction.dx)
  head = "M{neck.x - dx} {neck.y - dy}L{tip.x} {tip.y}L{neck.x + dx} {neck.y + dy}"
  "<path class='arrow' d='M{tail.x} {tail.y}L{tip.x} {tip.y}{head}'/>"
}

pub fn coins(position: Position) -> Html {
  "{reader_coin(center_of(position.reader))}{slime_coin(center_of(position.slime))}"
}

pub fn reader_coin(at: Point, scale: F64 = 1.0) -> Html {
  "<g class='reader-coin' transform='translate({at.x} {at.y}) scale({scale})'>{reader_picture}</g>\n"
}

pub fn slime_coin(at: Point, scale: F64 = 1.0) -> Html {
  "<g class='slime-coin' transform='translate({at.x} {at.y}) scale({scale})'>{slime_picture}</g>\n"
}

const reader_picture: Html = """
  <circle r="32" fill="#ffc65c" stroke="#b8401c" stroke-width="4"/>
  <circle cx="-10" cy="-7" r="4" fill="#22303a"/>
  <circle cx="10" cy="-7" r="4" fill="#22303a"/>
  <path d="M-14 8Q0 23 14 8" fill="none" stroke="#22303a" stroke-width="3.5" stroke-linecap="round"/>
  """

const slime_picture: Html = """
  <path d="M-28 6C-29 -42 29 -42 28 6C28 15 38 17 36 25C34 32 24 27 18 28C12 29 11 34 3 33C-4 32 -5 27 -12 28C-20 29 -34 34 -36 25C-38 17 -28 15 -28 6Z" fill="#84d164" stroke="#27732f" stroke-width="4" stroke-linejoin="round"/>
  <circle cx="-10" cy="-5" r="8" fill="white"/>
  <circle cx="11" cy="-6" r="9" fill="white"/>
  <circle cx="-9" cy="-3" r="3.5" fill="#22303a"/>
  <circle cx="10" cy="-4" r="3.5" fill="#22303a"/>
  <path d="M-19 -17L-4 -11M20 -19L4 -12M-10 15Q-5 10 0 14T11 13" fill="none" stroke="#22303a" stroke-width="3" stroke-linecap="round"/>
  """
