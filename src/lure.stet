// Decides whether the slime has to be lured into a pocket. One that starts in a pocket and just
// sits there hasn't been lured, but one that comes out and is led back in has.
import ./chase { Game, Move, Position, all_moves, escapes, is_trapped, play, take_turn }
import ./maze { Maze }
import ./search { quickest_escape }

part proofs/lure

// Whether the slime is off its first square at the end of one of these turns.
pub spec fn moves_slime(maze: Maze, start: Position, moves: [Move]) -> Bool {
  if moves.size == 0 { return false }
  moves_slime(maze, start, moves[..moves.size - 1])
    or (play(:real, maze, start, moves) is :continues(after) and after.slime != start.slime)
}

// Whether one of these turns traps the slime in a pocket that it has walked into.
pub spec fn lures_slime(maze: Maze, start: Position, moves: [Move]) -> Bool {
  if moves.size == 0 { return false }
  earlier = moves[..moves.size - 1]
  lures_slime(maze, start, earlier)
    or (moves_slime(maze, start, earlier)
      and play(:real, maze, start, earlier) is :continues(before)
      and play(:real, maze, start, moves) is :continues(after)
      and is_trapped(maze, before, after))
}

pub fn needs_lure(maze: Maze, start: Position) -> Bool {
  claim every moves: List<Move> {
    if result and escapes(:real, maze, start, moves) { lures_slime(maze, start, moves) }
  }

  unmoved = positions_before_slime_moves(maze, start)
  prove every moves: List<Move> {
    if escapes(:real, maze, start, moves) {
      lures_slime(maze, start, moves) or escapes(:without_lures(unmoved), maze, start, moves)
    }
  } by {
    same_until_lured(maze, start, unmoved, moves)
  }

  quickest_escape(:without_lures(unmoved), maze, start) is none
}

// Returns every position that play can reach while the slime stays where it started.
fn positions_before_slime_moves(maze: Maze, start: Position) -> List<Position> {
  claim result.has(start) and every position in result { is_covered(maze, result, position) }

  var found: List<Position> = [start], at = 0
  while at < found.size {
    invariant every i in 0..at { is_covered(maze, found, found[i]) }

    position = found[at]
    for move in all_moves {
      invariant at < found.size and found[at] == position and found.has(start)
      invariant every i in 0..at { is_covered(maze, found, found[i]) }

      :continues(next) = take_turn(maze, position, move) else continue
      if next.slime == position.slime and not found.has(next) { found.push(next) }
    }

    at += 1
  }

  found
}
