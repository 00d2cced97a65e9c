// Why the search's answer is an escape, and why it can't have missed a quicker one.
part of search

// Each visit is one legal turn on from an earlier one.
spec fn is_tree(game: Game, maze: Maze, start: Position, visits: [Visit]) -> Bool {
  visits.size > 0
    and visits[0].position == start
    and visits[0].turns == 0
    and every i in 1..visits.size {
      visit = visits[i]
      visit.previous < i
        and visit.turns == visits[visit.previous].turns + 1
        and game.turn(maze, visits[visit.previous].position, visit.move)
          == :continues(visit.position)
    }
}

spec fn is_index(numbers: Map<Position, Size>, visits: [Visit]) -> Bool {
  visits.size > 0
    and numbers.get(visits[0].position) == 0
    and every position, i in numbers { i < visits.size and visits[i].position == position }
}

spec fn is_in_order(visits: [Visit]) -> Bool {
  every j in 0..visits.size {
    every i in 0..j { visits[i].turns <= visits[j].turns }
  }
}

// This move from visit `at` doesn't escape, and wherever it leads has been visited as soon.
spec fn is_followed(
  game: Game,
  maze: Maze,
  visits: [Visit],
  numbers: Map<Position, Size>,
  at: Int,
  move: Move,
) -> Bool {
  0 <= at < visits.size and match game.turn(maze, visits[at].position, move) {
    :escaped => false
    :continues(next) =>
      numbers.get(next) is some(i) and i < visits.size and visits[i].turns <= visits[at].turns + 1
    :caught | :forbidden => true
  }
}

spec fn is_expanded(
  game: Game,
  maze: Maze,
  visits: [Visit],
  numbers: Map<Position, Size>,
  at: Int,
) -> Bool {
  every move: Move { is_followed(game, maze, visits, numbers, at, move) }
}

spec fn route(visits: [Visit], at: Int) -> [Move] {
  decreases max(at, 0)

  if not (0 < at < visits.size and visits[at].previous < at) { return [] }
  route(visits, visits[at].previous) + [visits[at].move]
}

proof fn route_arrives(game: Game, maze: Maze, start: Position, visits: [Visit], at: Int) {
  require is_tree(game, maze, start, visits) and 0 <= at < visits.size
  claim play(game, maze, start, route(visits, at)) == :continues(visits[at].position)
  claim route(visits, at).size == visits[at].turns
  decreases at

  if at > 0 {
    route_arrives(game, maze, start, visits, visits[at].previous)
  }
}

// Moves that stay within the expanded part of the search don't escape, and end at a visit that took
// no more turns.
proof fn none_missed(
  game: Game,
  maze: Maze,
  start: Position,
  visits: [Visit],
  numbers: Map<Position, Size>,
  moves: [Move],
) {
  require is_tree(game, maze, start, visits) and is_index(numbers, visits)
  require every i in 0..visits.size {
    if visits[i].turns < moves.size { is_expanded(game, maze, visits, numbers, i) }
  }

  claim not escapes(game, maze, start, moves)
  claim if play(game, maze, start, moves) is :continues(position) {
    numbers.get(position) is some(i) and visits[i].turns <= moves.size
  }

  last = moves.last() else return
  earlier = moves[..moves.size - 1]
  none_missed(game, maze, start, visits, numbers, earlier)
  if play(game, maze, start, earlier) is :continues(position) {
    prove is_followed(game, maze, visits, numbers, numbers[position], last)
  }
}
