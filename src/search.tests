import ./sketch { hopeless, moves_of, one_lure, sketch }

fn quickest(game: Game, drawing: Str) -> List<Move>? {
  (maze, start) = sketch(drawing)
  quickest_escape(game, maze, start)?.moves
}

test "the quickest escape may begin by walking away from the exit" {
  expect quickest(:real, one_lure) == moves_of("left right right right down right")
}

test "without the slime it's a plain walk, and without lures there may be no escape" {
  expect quickest(:without_slime, one_lure) == moves_of("right right down right")
  expect quickest(:without_lures([]), one_lure) is none
}

test "an open room has no escape" { expect quickest(:real, hopeless) is none }
