// Finds the quickest escape, by a breadth-first search over the positions of both coins together.
import ./chase { Game, Move, Outcome, Position, all_moves, escapes, play }
import ./maze { Maze }

part proofs/search

pub data Escape {
  moves: List<Move>,
  positions_seen: Size,  // How much a solver might have to try before finding it.
}

// The search first reached `position` by playing `move` from the visit numbered `previous`.
data Visit { position: Position, turns: Size, previous: Size, move: Move }

pub fn quickest_escape(game: Game, maze: Maze, start: Position) -> Escape? {
  claim if result is some(found) { escapes(game, maze, start, found.moves) }

  // If there's any way out, this finds one, and that one is no longer.
  claim every other: List<Move> {
    if escapes(game, maze, start, other) {
      result is some(found) and found.moves.size <= other.size
    }
  }

  var visits: List<Visit> = [Visit { position: start, turns: 0, previous: 0, move: :pause }]
  var numbers = Map<Position, Size>(), at = 0
  numbers[start] = 0
  while at < visits.size {
    // Each visit can be reached, and in the number of turns that it records.
    invariant 0 <= at <= visits.size and is_tree(game, maze, start, visits)
    invariant is_index(numbers, visits) and is_in_order(visits)
    invariant if at < visits.size { visits[visits.size - 1].turns <= visits[at].turns + 1 }
    invariant every i in 0..at { is_expanded(game, maze, visits, numbers, i) }

    visit = visits[at]
    for tried, move in all_moves {
      invariant at < visits.size and visits[at] == visit and is_tree(game, maze, start, visits)

      // A new visit goes last, and takes no fewer turns than any before it.
      invariant is_index(numbers, visits) and is_in_order(visits)
      invariant visits[visits.size - 1].turns <= visit.turns + 1
      invariant every i in 0..at { is_expanded(game, maze, visits, numbers, i) }
      invariant every k in 0..tried { is_followed(game, maze, visits, numbers, at, all_moves[k]) }

      match game.turn(maze, visit.position, move) {
        :escaped => {
          prove every other: List<Move> {
            if other.size <= visit.turns { not escapes(game, maze, start, other) }
          } by {
            none_missed(game, maze, start, visits, numbers, other)
          }

          var moves = route_to(visits, at)
          proof route_arrives(game, maze, start, visits, at)
          moves.push(move)
          return Escape { moves, positions_seen: visits.size }
        }
        :continues(position) => if not numbers.has(position) {
          numbers[position] = visits.size
          visits.push(Visit { position, turns: visit.turns + 1, previous: at, move })
        }
        :caught | :forbidden => {}
      }
    }

    at += 1
  }

  prove every other: List<Move> { not escapes(game, maze, start, other) } by {
    none_missed(game, maze, start, visits, numbers, other)
  }

  none
}

fn route_to(visits: [Visit], at: Size) -> List<Move> {
  claim result == route(visits, at)

  if at == 0 { return [] }
  visit = visits[at]
  if visit.previous >= at { panic("a visit comes after the one that led to it") }
  var moves = route_to(visits, visit.previous)
  moves.push(visit.move)
  moves
}
