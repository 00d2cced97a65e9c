import ./sketch { sketch, square_at }

const drawing = """
  +---+---+---+---+---+
  |                   |
  +   +---+   +   +   +
  |     S |           |
  +   +---+   +   +   +
  |             R
  +   +   +   +   +   +
  |       |           |
  +---+---+---+---+---+
  """

fn position_of(reader: Str, slime: Str) -> Position {
  Position { reader: square_at(reader), slime: square_at(slime) }
}

fn steps_to(slime: Str, reader: Str, expected: Str) -> Bool {
  slime_step(sketch(drawing).0, square_at(slime), square_at(reader)) == square_at(expected)
}

fn turn(reader: Str, slime: Str, move: Move) -> Outcome {
  take_turn(sketch(drawing).0, position_of(reader, slime), move)
}

test "the slime prefers to go sideways, even if the reader is farther off the other way" {
  expect steps_to("D1", "E4", "E1")
  expect steps_to("D4", "C1", "C4")
}

test "the slime goes up or down if it's in the reader's column, or a wall is beside it" {
  expect steps_to("D1", "D4", "D2")
  expect steps_to("B4", "E1", "B3")
}

test "a slime that prefers up or down goes sideways only if it can't do that" {
  (maze, _) = sketch(drawing, :up_or_down_first)
  (slime, reader, expected) = each(
    ("D1", "A2", "D2"),
    ("D4", "A3", "D3"),
    ("D1", "A1", "C1"),
    ("B1", "E4", "C1"),
    ("B2", "D3", "B2"),
  )
  expect slime_step(maze, square_at(slime), square_at(reader)) == square_at(expected)
}

test "the slime stops when walls block its approach, and never goes around" {
  expect steps_to("B2", "D3", "B2")
  expect steps_to("B4", "E4", "B4")
  expect steps_to("B1", "B3", "B1")
}

test "the slime takes two steps after a step or a pause, and chooses each afresh" {
  expect turn("E4", "A1", :step(:up)) == :continues(position_of("E3", "C1"))
  expect turn("E1", "B4", :pause) == :continues(position_of("E1", "C3"))
}

test "the reader is caught by either step, or by walking into the slime" {
  expect turn("D3", "C3", :pause) == :caught
  expect turn("D3", "B3", :pause) == :caught
  expect turn("D3", "C3", :step(:left)) == :caught
}

test "the reader has to survive beside the gap, and is safe once through it" {
  expect turn("D3", "E1", :step(:right)) == :caught
  expect turn("E3", "D3", :step(:right)) == :escaped
}

test "the reader can't cross a wall" {
  expect turn("C2", "A4", :step(:left)) == :forbidden
  expect turn("E2", "A4", :step(:right)) == :forbidden
}

test "the slime is trapped only if it spends the whole turn in a pocket" {
  (maze, start) = sketch(drawing)
  expect is_trapped(maze, start, start)
  expect not is_trapped(maze, position_of("D3", "A2"), start)
  expect not is_trapped(maze, position_of("E4", "B4"), position_of("E4", "B4"))
}
