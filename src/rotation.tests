import ./drawn { drawn }
import ./maze { Side }
import ./random_maze { random_maze }
import ./sketch { one_lure, one_lure_on_its_side, sketch }

test "a quarter turn is clockwise, and makes the slime prefer up or down" {
  (maze, start) = sketch(one_lure)
  expect (Rotation.quarter.maze(maze), Rotation.quarter.position(maze, start))
    == sketch(one_lure_on_its_side, :up_or_down_first)
}

test "a rotated maze looks as it would if its sheet were turned" (
  width: Side,
  height: Side,
  seed: u64,
  habit: Habit,
  rotation: Rotation,
) {
  (maze, start) = random_maze(width, height, seed, habit)
  expect drawn(rotation.maze(maze), rotation.position(maze, start))
    == drawn(maze, start).turned(rotation.degrees)
}
