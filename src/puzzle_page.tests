import ./sketch { one_lure, sketch }

fn page() -> Text {
  (maze, start) = sketch(one_lure)
  draw(Puzzle(maze, start), Recipe { width: 4, height: 4, level: :easy, seed: 9 })
}

test "the page prints the habit, the turns to aim for and the command that makes it again" {
  for rule in habit {
    expect rule.words.lines().all(line => page().contains(">{line}<"))
  }

  expect page().contains("it takes two steps")
  expect page().contains("Can you get out in 6 turns?")
  expect page().contains("slime --seed 9 --width 4 --height 4 --level easy")
}

test "the rules' pictures show a step sideways, a step down and no step" {
  expect example(habit[0]).text().contains("d='M98 50L158 50")
  expect example(habit[1]).text().contains("d='M50 98L50 158")
  expect not example(habit[2]).text().contains("arrow")
}
