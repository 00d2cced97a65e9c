import ./sketch { one_lure, sketch }
import ./tabletop { tables_on, words_on }

fn page() -> Text {
  (maze, start) = sketch(one_lure)
  draw(Puzzle(maze, start), Recipe { width: 4, height: 4, length: :level(:easy), seed: 9 })
}

test "the page prints the habit, the turns to aim for and the command that makes it again" {
  for rule in habit {
    expect rule.words.lines().all(line => page().contains(">{line}<"))
  }

  expect page().contains("it takes two steps")
  expect page().contains("Can you get out in 6 turns?")
  expect page().contains("slime --seed 9 --width 4 --height 4 --level easy")
}

test "the rules' pictures show a step sideways, a step down and no step" {
  expect example(habit[0]).text().contains("d='M98 50L158 50")
  expect example(habit[1]).text().contains("d='M50 98L50 158")
  expect not example(habit[2]).text().contains("arrow")
}

test "the page says just what the tabletop model plays by, and nothing else" {
  expect words_on(page())
    == [
      "Outwit the Slime",
      "Put one coin on the smiling face, which is you, and one on the slime.",
      "Can you get out in 6 turns?",
      tabletop.rules.join(" "),
      "slime --seed 9 --width 4 --height 4 --level easy",
    ].join(" ")
}

test "the walls and coins in each rule's picture call for the step that it shows" {
  pictures = tables_on(page(), min_squares: 4)[1..]
  expect pictures.all(picture => picture.slime == (50, 50) and picture.you == (150, 150))
  expect pictures.map(picture => picture.chase(picture.slime, picture.you))
    == [(150, 50), (50, 150), (50, 50)]
}
