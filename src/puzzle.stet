// Decides whether a maze is worth printing. The pages take only a Puzzle, so whatever the designer
// does, they can't show a maze that breaks these rules.
import ./chase { Move, Position, escapes, play }
import ./lure { lures_slime, needs_lure }
import ./maze { Maze }
import ./rotation { Rotation, are_rotated, coins_land_on, ends_alike, is_rotated, plays_alike }
import ./search { quickest_escape }

part proofs/puzzle

pub type Puzzle {
  pub readonly maze: Maze,
  pub readonly start: Position,
  pub readonly key: List<Move>,
}
  claim @start.is_playable(@maze)
  claim escapes(:real, @maze, @start, @key)
  claim every other: List<Move> {
    if escapes(:real, @maze, @start, other) { @key.size <= other.size }
  }
  claim every walk: List<Move> {
    if is_shortest_walk(@maze, @start, walk) { not escapes(:real, @maze, @start, walk) }
  }
  claim every moves: List<Move> {
    if escapes(:real, @maze, @start, moves) { lures_slime(@maze, @start, moves) }
  }

pub type Rejection = no_escape | walking_succeeds | needs_no_lure

pub spec fn is_shortest_walk(maze: Maze, start: Position, walk: [Move]) -> Bool {
  escapes(:without_slime, maze, start, walk) and every other: List<Move> {
    if escapes(:without_slime, maze, start, other) { walk.size <= other.size }
  }
}

pub fn Puzzle.new(maze: Maze, start: Position) -> Puzzle {
  proved require start.is_playable(maze)
  claim if succeeds { result.maze == maze and result.start == start }

  // A maze is only called hopeless if it is.
  claim if fails :no_escape {
    every moves: List<Move> { not escapes(:real, maze, start, moves) }
  }

  key = quickest_escape(:real, maze, start) else fail Rejection.no_escape
  walk = quickest_escape(:without_slime, maze, start) else panic("the key is itself a way out")

  // If any of the shortest walks got past the slime, the key would be as short as they are.
  if key.moves.size <= walk.moves.size { fail Rejection.walking_succeeds }
  if not needs_lure(maze, start) { fail Rejection.needs_no_lure }

  Puzzle { maze, start, key: key.moves }
}

// Whether one puzzle is the other rotated: its maze, its coins and each move of its key.
pub spec fn is_rotation_of(rotated: Puzzle, puzzle: Puzzle, rotation: Rotation) -> Bool {
  is_rotated(rotation, puzzle.maze, rotated.maze)
    and coins_land_on(rotation, puzzle.maze, puzzle.start, rotated.start)
    and are_rotated(rotation, puzzle.key, rotated.key)
}

// The key is rotated too. A new search might find another escape of the same length.
pub fn Puzzle.rotated(self, rotation: Rotation) -> Puzzle {
  claim is_rotation_of(result, self, rotation)

  maze = rotation.maze(@maze)
  start = rotation.position(@maze, @start)
  key = @key.map(move => rotation.move(move))
  proof plays_alike(rotation, @maze, maze, @start, start, @key, key)
  prove every moves: List<Move> { keeps_rules(maze, start, key.size, moves) } by {
    rules_carry_over(self, rotation, maze, start, moves)
  }

  Puzzle { maze, start, key }
}

// However a child plays, the same moves on a neighbor's rotated sheet would go the same way.
pub proof fn is_same_game(
  puzzle: Puzzle,
  rotated: Puzzle,
  rotation: Rotation,
  moves: [Move],
  turned: [Move],
) {
  require is_rotation_of(rotated, puzzle, rotation) and are_rotated(rotation, moves, turned)
  claim ends_alike(
    rotation,
    puzzle.maze,
    play(:real, puzzle.maze, puzzle.start, moves),
    play(:real, rotated.maze, rotated.start, turned),
  )

  plays_alike(rotation, puzzle.maze, rotated.maze, puzzle.start, rotated.start, moves, turned)
}
