import ./layout
import ./maze { Side }
import ./maze_reader { tables_on }
import ./random_maze { random_maze }
import ./rotation { Rotation }
import ./ruler
import ./sketch { one_lure, one_lure_on_its_side, sketch }
import ./svg { words_on }
import ./tabletop

fn page(habit: Habit) -> Text {
  drawing = if habit is :sideways_first { one_lure } else { one_lure_on_its_side }
  (maze, start) = sketch(drawing, habit)
  draw(Puzzle(maze, start), Recipe { width: 4, height: 4, length: :level(:easy), seed: 9 })
}

test "the page prints the habit, the turns to aim for and the command that makes it again" {
  habit = each(Habit.all)
  for rule in habit_rules(habit) {
    expect rule.words.lines().all(line => page(habit).contains(">{line}<"))
  }

  expect page(habit).contains("it takes two steps")
  expect page(habit).contains("Can you get out in 6 turns?")
  expect page(habit).contains("slime --seed 9 --width 4 --height 4 --level easy")
}

test "the rules' pictures show a step sideways, a step down and no step" {
  (habit, sideways, down) = each((Habit.sideways_first, 0, 1), (Habit.up_or_down_first, 1, 0))
  pictures = habit_rules(habit).map(rule => example(rule, habit).into_text())
  expect pictures[sideways].contains("d='M98 50L158 50")
  expect pictures[down].contains("d='M50 98L50 158")
  expect not pictures[2].contains("arrow")
}

test "the page says just what the tabletop model plays by, and nothing else" {
  (habit, extra) = each((Habit.sideways_first, ""), (Habit.up_or_down_first, " {tabletop.warning}"))
  expect words_on(page(habit))
    == [
      "Outwit the Slime",
      "Put one coin on the smiling face, which is you, and one on the slime.",
      "Can you get out in 6 turns?{extra}",
      tabletop.rules(is_up_or_down_first: habit is :up_or_down_first),
      "slime --seed 9 --width 4 --height 4 --level easy",
    ].join(" ")
}

test "the walls and coins in each rule's picture call for the step that it shows" {
  (habit, first, second) = each(
    (Habit.sideways_first, (150, 50), (50, 150)),
    (Habit.up_or_down_first, (50, 150), (150, 50)),
  )
  pictures = tables_on(page(habit), min_squares: 4)[1..]  // The first is the maze.
  expect pictures.all(picture => picture.slime == (50, 50) and picture.you == (150, 150))
  expect pictures.map(picture => picture.chase(picture.slime, picture.you))
    == [first, second, (50, 50)]
}

test "either habit can be read, and its words don't overlap" {
  ruler.check_writing(ruler.writing_on(page(each(Habit.all))))
}

// This is far faster than the designer.
fn random_puzzle(width: Side, height: Side, habit: Habit) -> Puzzle {
  var seed: u64 = 0
  loop {
    seed += 1
    (maze, start) = random_maze(width, height, seed, habit)
    return Puzzle(maze, start) catch puzzle.Rejection(_) { continue }
  }
}

test "at any size, with its exit on any side, a page warns just if its slime goes up or down first" {
  set_time_limit(120s)
  (width, height) = (each(4..=10), each(4..=10))
  upright = random_puzzle(width, height, each(Habit.all))
  for rotation in Rotation.all {
    recipe = Recipe { width, height, length: :level(:easy), seed: 9, rotation }
    layout.check_page(draw(upright.rotated(rotation), recipe))
  }
}
