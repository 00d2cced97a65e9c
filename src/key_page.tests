import ./sketch { one_lure, sketch }

test "the key words each turn of both coins" {
  (maze, start) = sketch(one_lure)
  turns = replay(maze, start, Puzzle(maze, start).key)
  expect turns[..3].map(reader_words) == ["left to A1", "right to B1", "right to C1"]
  expect turns[..3].map(turn => slime_words(maze, turn))
    == ["A3, then A2", "B2, then stuck", "trapped at B2"]
}

test "a long key takes more columns, and has its panels side by side" {
  panels = List.filled(20, Panel { drawing: "", height: 900 })
  expect arrange(panels[..4]).text().contains("viewBox=\"0 0 1240 1800\"")
  expect arrange(panels).text().contains("viewBox=\"0 0 3160 3600\"")
  expect arrange(panels).text().contains("translate(2560 2700)")
}
