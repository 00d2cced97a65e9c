import ./sketch { moves_of, one_lure, sketch, square_at }

fn stages_of(moves: Str) -> List<List<Turn>> {
  (maze, start) = sketch(one_lure)
  divide(replay.replay(maze, start, moves_of(moves)))
}

test "a new stage begins where the reader turns back" {
  stages = stages_of("left right right right down right")
  expect stages.map(stage => stage.size) == [1, 4]
  expect reader_route(stages[1]) == "A1 B1 C1 D1 D2".words().map(square_at)
  expect slime_route(stages[0]) == "B3 A3 A2".words().map(square_at)
  expect slime_route(stages[1]) == "A2 B2".words().map(square_at)
}

test "a pause isn't turning back, but a long stage is cut" {
  stages = stages_of("left right pause pause pause pause right right down right")
  expect stages.map(stage => stage.size) == [1, 7, 1]
}
