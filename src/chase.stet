// The rules of play: the reader steps or pauses, and then the slime takes two steps.
import ./maze { Direction, Maze, Square }

// Where the two coins are.
pub data Position { reader: Square, slime: Square }

pub fn Position.is_playable(self, maze: Maze) -> Bool {
  maze.contains(@reader) and maze.contains(@slime) and @reader != @slime
}

pub type Move = step(Direction) | pause
pub const all_moves: List<Move> = [:step(:left), :step(:right), :step(:up), :step(:down), :pause]

pub type Outcome = continues(Position) | escaped | caught | forbidden

// The slime's habit, as the page words it, written without the code's helpers.
pub spec fn follows_habit(maze: Maze, from: Square, reader: Square, to: Square) -> Bool {
  goes_left = reader.column < from.column and not maze.has_wall(from, :left)
  goes_right = reader.column > from.column and not maze.has_wall(from, :right)
  goes_up = reader.row < from.row and not maze.has_wall(from, :up)
  goes_down = reader.row > from.row and not maze.has_wall(from, :down)
  if (goes_left or goes_right)
      and (maze.slime_habit is :sideways_first or not (goes_up or goes_down)) {
    to.row == from.row and to.column == if goes_left { from.column - 1 } else { from.column + 1 }
  } else if goes_up or goes_down {
    to.column == from.column and to.row == if goes_up { from.row - 1 } else { from.row + 1 }
  } else {
    to == from
  }
}

spec fn distance(a: Square, b: Square) -> Int {
  (a.column - b.column).abs() + (a.row - b.row).abs()
}

// Returns where the slime is after one step.
pub fn slime_step(maze: Maze, slime: Square, reader: Square) -> Square {
  claim if maze.contains(slime) and maze.contains(reader) {
    follows_habit(maze, slime, reader, result)
  }

  // It never jumps, wanders off or backs away.
  claim result == slime
    or (distance(slime, result) == 1 and distance(result, reader) < distance(slime, reader))

  match maze.slime_habit {
    :sideways_first =>
      step_sideways(maze, slime, reader) else step_up_or_down(maze, slime, reader) else slime
    :up_or_down_first =>
      step_up_or_down(maze, slime, reader) else step_sideways(maze, slime, reader) else slime
  }
}

fn step_sideways(maze: Maze, slime: Square, reader: Square) -> Square? {
  if slime.column == reader.column { return none }
  maze.step(slime, if reader.column < slime.column { :left } else { :right })
}

fn step_up_or_down(maze: Maze, slime: Square, reader: Square) -> Square? {
  if slime.row == reader.row { return none }
  maze.step(slime, if reader.row < slime.row { :up } else { :down })
}

// Returns where the slime is after the first of its two steps, and after the second.
pub fn slime_steps(maze: Maze, slime: Square, reader: Square) -> (Square, Square) {
  first = slime_step(maze, slime, reader)
  (first, slime_step(maze, first, reader))
}

// Plays the reader's half of a turn, and takes no notice of the slime.
pub fn move_reader(maze: Maze, position: Position, move: Move) -> Outcome {
  claim result is not :caught
  claim (result is :forbidden) == (move is :step(side) and maze.has_wall(position.reader, side))
  claim (result is :escaped)
    == (position.reader == maze.exit.square and move == :step(maze.exit.side))
  claim if result is :continues(after) {
    after.slime == position.slime and match move {
      :step(side) => after.reader.column == position.reader.column + side.dx
        and after.reader.row == position.reader.row + side.dy
      :pause => after.reader == position.reader
    }
  }

  :step(direction) = move else return :continues(position)
  if maze.has_wall(position.reader, direction) { return :forbidden }
  reader = maze.neighbor(position.reader, direction) else return :escaped
  :continues(Position { ..position, reader })
}

pub fn take_turn(maze: Maze, position: Position, move: Move) -> Outcome {
  // The only way out is through the gap, and no step crosses a wall.
  claim (result is :escaped)
    == (position.reader == maze.exit.square and move == :step(maze.exit.side))
  claim (result is :forbidden) == (move is :step(side) and maze.has_wall(position.reader, side))

  // If play goes on, the coins never met: not as the reader moved, nor at either of the slime's
  // steps.
  claim if result is :continues(after) {
    first = slime_step(maze, position.slime, after.reader)
    after.slime == slime_step(maze, first, after.reader)
      and after.reader != position.slime
      and after.reader != first
      and after.reader != after.slime
  }

  // The reader goes where the move leads, and is caught only if the slime really gets there.
  claim if move_reader(maze, position, move) is :continues(Position { reader, .. }) {
    if slime_step(maze, slime_step(maze, position.slime, reader), reader) == reader {
      result is :caught
    } else {
      result is :continues(after) and after.reader == reader
    }
  }

  claim if position.is_playable(maze) and result is :continues(after) { after.is_playable(maze) }

  moved = move_reader(maze, position, move)
  :continues(Position { reader, .. }) = moved else return moved

  // A slime on the reader's square stays there, so one test covers the whole turn.
  (_, slime) = slime_steps(maze, position.slime, reader)
  if slime == reader { :caught } else { :continues(Position { reader, slime }) }
}

// Whether a turn left the slime in a pocket, unable to take even one step.
pub fn is_trapped(maze: Maze, before: Position, after: Position) -> Bool {
  after.slime == before.slime and maze.is_pocket(after.slime)
}

// The slime is trapped just when it's in a pocket, and has a wall on each side that faces the
// reader.
pub proof fn walls_do_the_trapping(maze: Maze, before: Position, move: Move, after: Position) {
  require before.is_playable(maze) and take_turn(maze, before, move) == :continues(after)

  claim is_trapped(maze, before, after)
    == (maze.is_pocket(before.slime)
      and follows_habit(maze, before.slime, after.reader, before.slime))
}

// The real game, and two altered ones that show whether a maze needs any cunning. The last
// forbids a turn that traps the slime, unless play could get there before the slime has ever moved.
pub type Game = real | without_slime | without_lures(unmoved: List<Position>)

pub fn Game.turn(self, maze: Maze, position: Position, move: Move) -> Outcome {
  // The claims about a puzzle are stated in these two games, so they rest on the rules above.
  claim if self is :real { result == take_turn(maze, position, move) }
  claim if self is :without_slime { result == move_reader(maze, position, move) }

  if self is :without_slime { return move_reader(maze, position, move) }
  outcome = take_turn(maze, position, move)
  if self is :without_lures(unmoved) and outcome is :continues(after) {
    if is_trapped(maze, position, after) and not unmoved.has(after) { return :forbidden }
  }

  outcome
}

// How a game stands after these moves. Once it has ended, another move is forbidden.
pub spec fn play(game: Game, maze: Maze, start: Position, moves: [Move]) -> Outcome {
  last = moves.last() else return :continues(start)
  :continues(position) = play(game, maze, start, moves[..moves.size - 1]) else return :forbidden
  game.turn(maze, position, last)
}

pub spec fn escapes(game: Game, maze: Maze, start: Position, moves: [Move]) -> Bool {
  play(game, maze, start, moves) is :escaped
}
