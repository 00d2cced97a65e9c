import ./chase { Position }
import ./layout
import ./maze { Habit, Side }
import ./random_maze { random_maze }
import ./rotation { Rotation }
import ./ruler
import ./sketch { one_lure, sketch }
import ./svg { pictures_in, sheets_in, words_on }
import ./tabletop

test "the key words each turn of both coins" {
  (maze, start) = sketch(one_lure)
  turns = replay(maze, start, Puzzle(maze, start).key)
  expect turns[..3].map(reader_words) == ["left to A1", "right to B1", "right to C1"]
  expect turns[..3].map(turn => slime_words(maze, turn))
    == ["A3, then A2", "B2, then stuck", "trapped at B2"]
}

test "the key says how to read it, and which maze it's for" {
  (maze, start) = sketch(one_lure)
  key = draw(Puzzle(maze, start), Recipe { width: 4, height: 4, length: :level(:easy), seed: 9 })
  expect words_on(key)
    == [
      "Outwit the Slime: the key",
      "The quickest escape takes 6 turns. Read the maps from left to right.",
      "Numbers show where each coin ends a turn.",
      "The slime’s route is dashed, and a pocket that traps it is green.",
      "A B C D 1 2 3 4 1 1  You Slime",
      "1 left to A1 A3, then A2",
      "A B C D 1 2 3 4 2 3 4 5 6 2  You Slime",
      "2 right to B1 B2, then stuck",
      "3 right to C1 trapped at B2",
      "4 right to D1 trapped at B2",
      "5 down to D2 trapped at B2",
      "6 right to safety ",
      "slime --seed 9 --width 4 --height 4 --level easy",
    ].join(" ")
}

test "a long key takes more columns, and has its panels side by side" {
  panels = List.filled(20, Panel { drawing: "", width: 600, height: 900 })
  expect largest_grid(panels[..4]).bounds == Frame { x: 0, y: 0, width: 1240, height: 1800 }
  expect largest_grid(panels).bounds == Frame { x: 0, y: 0, width: 3160, height: 3600 }
  expect largest_grid(panels).drawing.text().contains("translate(2560 2700)")
}

type StageSize = Int where 1 <= it <= 7

// Makes up stages of these sizes, far faster than the designer could. Their moves aren't legal, but
// they take as much room as real ones.
fn made_up_stages(maze: Maze, sizes: [StageSize]) -> List<List<Turn>> {
  squares = maze.squares().reversed()
  turns = List.filled_by(7, at => Turn {
    move: :pause,
    before: Position { reader: squares[at + 1], slime: squares[at] },
    slime_midway: squares[at + 1],
    after: Position { reader: squares[at + 2], slime: squares[at + 1] },
  })

  sizes.map(size => copy turns[..size])
}

fn check_made_up_key(width: Side, height: Side, sizes: [StageSize], seed: u64, rotation: Rotation) {
  maze = rotation.maze(random_maze(width, height, seed).0)
  all_stages = made_up_stages(maze, sizes)
  recipe = Recipe { width, height, length: :level(:medium), seed, rotation }
  key = paper.file(title, draw_stages(maze, all_stages, recipe))
  layout.check_key(key)
  ruler.check_readable(key)

  reminders = if rotation is :quarter | :three_quarters { 1 } else { 0 }
  expect sheets_in(key).all(sheet => words_on(sheet).count(tabletop.reminder) == reminders)

  // The first cell of each line has its turn's number, unless it's a heading.
  cells = ruler.writing_on(key).filter(writing => writing.is_in_turn)
  numbers = cells.chunks(3).filter_map(line => line[0].words.to_int())
  expect numbers == List.filled_by(sizes.sum() + 1, at => at + 1)

  // The key is scaled to fill one sheet just when the ruler finds that large enough.
  whole = largest_grid(panels_for(maze, all_stages, compact))
  scaled = paper.fit(whole.drawing, whole.bounds, panels_frame)
  sheet = paper.sheet("", "", scaled, footer.for_maze(recipe))
  measured = ruler.writing_on(paper.file("", [sheet]))
  expect key.contains(scaled.xml())
    == measured.all(writing => writing.points >= writing.min_points())
}

test "any key can be read on paper, and has each turn once" (
  width: Side,
  height: Side,
  first: StageSize,
  rest: List<StageSize>,
  seed: u64,
  rotation: Rotation,
) {
  set_time_limit(120s)
  check_made_up_key(width, height, [first] + rest, seed, rotation)
}

test "a key with the tallest panels and the longest footer can be read, at every size" {
  set_time_limit(120s)
  sizes = List.filled(each(1..=9), StageSize(7))
  check_made_up_key(each(4..=10), each(4..=10), sizes, u64.max_value(), :three_quarters)
}

test "either habit's key has the same maps on the same sheets, at the same size" (
  width: Side,
  height: Side,
  first: StageSize,
  rest: List<StageSize>,
  seed: u64,
) {
  set_time_limit(120s)
  recipe = Recipe { width, height, length: :level(:medium), seed }
  maps_by_habit = Habit.all.map(habit => {
    maze = random_maze(width, height, seed, habit).0
    key = paper.file(title, draw_stages(maze, made_up_stages(maze, [first] + rest), recipe))
    counts = sheets_in(key).map(sheet => pictures_in(sheet).size)
    (counts, ruler.pictures_on(key).map(picture => picture.scale))
  })

  expect maps_by_habit[0] == maps_by_habit[1]
}
