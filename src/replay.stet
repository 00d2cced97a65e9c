// Plays an escape through, and records where both coins go in each turn.
import ./chase { Move, Position, play, slime_steps, take_turn }
import ./maze { Maze, Square }

// One of the turns before the last, in which the reader only steps out through the gap.
pub data Turn {
  move: Move,
  before: Position,
  slime_midway: Square,  // Where the slime is between its two steps.
  after: Position,
}

pub fn replay(maze: Maze, start: Position, escape: [Move]) -> List<Turn> {
  require not escape.is_empty()
  claim result.size == escape.size - 1
  claim every at, turn in result {
    turn.move == escape[at]
      and play(:real, maze, start, escape[..at]) == :continues(turn.before)
      and play(:real, maze, start, escape[..at + 1]) == :continues(turn.after)
      and turn.slime_midway == chase.slime_step(maze, turn.before.slime, turn.after.reader)
  }

  var turns = List<Turn>(), before = start
  for at, move in escape[..escape.size - 1] {
    invariant turns.size == at and play(:real, maze, start, escape[..at]) == :continues(before)

    :continues(after) = take_turn(maze, before, move) else panic("an escape ended early")
    (slime_midway, _) = slime_steps(maze, before.slime, after.reader)
    turns.push(Turn { move, before, slime_midway, after })
    before = after
  }

  turns
}

pub fn Turn.traps_slime(self, maze: Maze) -> Bool { chase.is_trapped(maze, @before, @after) }
