import ./sketch { moves_of, one_lure, sketch, square_at }

fn map_of(from: Int, to: Int, ends_outside: Bool) -> Text {
  (maze, start) = sketch(one_lure)
  turns = replay.replay(maze, start, moves_of("left right right right down right"))
  draw(maze, turns[from..to], from + 1, ends_outside).into_text()
}

test "a map has both routes, with a number where each coin ends the turn" {
  map = map_of(0, 1, false)
  expect map.contains("points='132,32 32,32'") and map.contains("points='168,268 68,268 68,168'")
  expect map.contains("x='32' y='43'>1<") and map.contains("x='68' y='179'>1<")
  expect not map.contains("trap")
}

test "the last map tints the trap, and leads out through the gap" {
  map = map_of(1, 5, true)
  expect map.count("trap") == 1 and map.contains("class='floor trap' x='100' y='100'")
  expect map.contains("x='430' y='143'>6<")
}

expect name_of(square_at("J10")) == "J10"
