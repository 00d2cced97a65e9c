import ./sketch { moves_of, one_lure, sketch, square_at }

test "a replay has each of the slime's steps, and the turns that it spends trapped" {
  (maze, start) = sketch(one_lure)
  turns = replay(maze, start, moves_of("left right right right down right"))
  expect turns.map(turn => turn.after.reader) == "A1 B1 C1 D1 D2".words().map(square_at)
  expect turns.map(turn => turn.slime_midway) == "A3 B2 B2 B2 B2".words().map(square_at)
  expect turns.map(turn => turn.after.slime) == "A2 B2 B2 B2 B2".words().map(square_at)
  expect turns.map(turn => turn.traps_slime(maze)) == [false, false, true, true, true]
}
