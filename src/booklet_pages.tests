import ./layout
import ./recipe { Plan }
import ./svg { sheets_in, words_on }

fn short_booklet() -> Booklet {
  booklet.design(Plan { width: 4, height: 4, count: 3, first: 8, last: 20, seed: 9 })
}

test "the cover has the title, each maze with a box to tick, and the booklet's command" {
  front = draw(short_booklet())
  expect words_on(sheets_in(front)[0])
    == [
      "Outwit the Slime",
      "3 mazes, each longer than the last. Tick the box when you get out.",
      "Maze 1: 8 turns Maze 2: 14 turns Maze 3: 20 turns",
      "slime --seed 9 --width 4 --height 4 --count 3 --turns 8-20",
    ].join(" ")
  expect sheets_in(front)[0].count("width='42' height='42' fill='none' stroke=") == 3
}

test "the longest cover fits its sheet" {
  set_time_limit(120s)
  made = booklet.design(Plan {
    width: 5,
    height: 5,
    count: 20,
    first: 8,
    last: 31,
    seed: u64.max_value(),
    rotation: :three_quarters,
  })

  pages = made.entries.map(entry => puzzle_page.draw(entry.puzzle, entry.recipe))
  layout.check_booklet(draw(made), pages, covers: 1)
}

test "each maze and each key is drawn as it would be alone, with its number" {
  made = short_booklet()
  pages = made.entries.map(entry => puzzle_page.draw(entry.puzzle, entry.recipe))
  keys = made.entries.map(entry => key_page.draw(entry.puzzle, entry.recipe))
  layout.check_booklet(draw(made), pages, covers: 1)
  layout.check_booklet(draw_keys(made), keys, covers: 0)
}
