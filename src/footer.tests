const usual = Recipe { width: 7, height: 7, length: :level(:medium), seed: 1 }

test "a maze's footer gives its level or its turns" {
  expect for_maze(usual) == "slime --seed 1 --width 7 --height 7 --level medium"
  expect for_maze(Recipe { ..usual, height: 5, length: :turns(30) })
    == "slime --seed 1 --width 7 --height 5 --turns 30"
}

test "a rotated maze's footer ends by saying so" {
  (rotation, degrees) =
    each((Rotation.quarter, 90), (Rotation.half, 180), (Rotation.three_quarters, 270))
  expect for_maze(Recipe { ..usual, width: 5, height: 4, rotation })
    == "slime --seed 1 --width 5 --height 4 --level medium --rotate {degrees}"
}

test "a booklet's footer gives all of its plan" {
  plan = Plan { width: 4, height: 5, count: 4, first: 8, last: 19, seed: 1 }
  expect for_booklet(plan) == "slime --seed 1 --width 4 --height 5 --count 4 --turns 8-19"
  expect for_booklet(Plan { ..plan, rotation: :quarter })
    == "slime --seed 1 --width 4 --height 5 --count 4 --turns 8-19 --rotate 90"
}
