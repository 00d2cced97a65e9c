import ./sketch { hopeless, moves_of, one_lure, sketch }

fn judge(drawing: Str) -> Puzzle {
  (maze, start) = sketch(drawing)
  Puzzle(maze, start)
}

test "a maze that needs a lure is accepted, with its key" {
  expect judge(one_lure).key == moves_of("left right right right down right")
}

test "a maze with no escape is rejected" { expect judge(hopeless) fails :no_escape }

// Going left and then up is caught, but going up and then left isn't.
test "a maze is rejected if just one of its shortest walks succeeds" {
  drawing = """
    +---+---+---+---+
            | S     |
    +   +   +   +   +
    |     R         |
    +   +   +   +   +
    |               |
    +   +   +   +   +
    |               |
    +---+---+---+---+
    """
  expect judge(drawing) fails :walking_succeeds
}

test "a maze is rejected if a mere corner holds the slime" {
  drawing = """
    +---+---+---+---+
    |     R         |
    +   +---+   +   +
    |       |
    +   +   +   +   +
    |     S         |
    +   +   +   +   +
    |               |
    +---+---+---+---+
    """
  expect judge(drawing) fails :needs_no_lure
}

// The program once printed this maze, for --seed 3 --width 10 --height 5.
test "a maze is rejected if the slime need only sit in the pocket where it starts" {
  drawing = """
    +---+---+---+---+---+---+---+---+---+---+
    |           |                           |
    +   +---+   +   +   +   +---+   +   +---+
    |       |           |                   |
    +---+   +---+   +   +   +---+   +   +   +
    | S |           |         R |           |
    +   +   +   +   +   +   +   +   +---+   +
    |           |       |       |   |       |
    +   +---+   +   +   +---+   +---+   +   +
    |       |   |   |   |               |   |
    +---+   +---+---+---+---+---+---+---+---+
    """
  expect judge(drawing) fails :needs_no_lure
}

test "a maze is accepted if the slime has to be lured back into the pocket where it starts" {
  drawing = """
    +---+---+---+---+---+---+
    |                     S |
    +   +   +   +   +   +---+
    |       |               |
    +   +---+   +   +---+   +
                            |
    +   +   +---+   +   +   +
    |   |       |   |   |   |
    +---+   +---+   +   +---+
    |           |   |       |
    +   +   +   +---+   +   +
    |   |   |   |   |       |
    +   +---+   +   +   +   +
    | R |           |       |
    +---+   +   +   +   +   +
    |           |           |
    +---+---+---+---+---+---+
    """
  expect judge(drawing).key.size == 28
}
