// What the tests in src/command/ share. They run the real main on a simulated machine.
import server/scenarios { CommandResult, read_file, run_command }
import ./key_reader { follow_key }
import ./layout
import ./maze_reader { tables_on }
import ./ruler
import ./svg { footer_of, sheets_in }

pub const small = "--width 4 --height 5"

pub fn with_tool(scene: fn()) { scenarios.run(main, autostart: false, files: [], scene) }

pub fn saved(name: Str) -> Text { read_file(name) else panic("there's no {name}") }

// Checks every rule of one maze from its page and its key alone, and returns the turns it takes.
pub fn check_maze(width: Int, height: Int, page: Str, key: Str) -> Int {
  [maze] = tables_on(page) else panic("the page should have one maze")
  expect maze.size == (100 * width, 100 * height) and maze.is_connected()

  layout.check_page(page)
  layout.check_key(key)
  ruler.check_readable(key)

  turns = follow_key(maze, key)
  expect key.contains("takes {turns} turns.") and page.contains("in {turns} turns?")
  expect maze.can_win(turns) and not maze.can_win(turns - 1)

  // So a shortest walk takes fewer turns than any win.
  expect maze.can_win(turns - 1, has_slime: false)
  expect not maze.can_win(Int.max_value(), may_lure: false)
  turns
}

// Makes each of a booklet's mazes alone from its footer, and checks its rules, and that the booklet
// and its keys have the same sheets. Returns the turns that each maze takes.
pub fn check_each_maze(width: Int, height: Int, book: Str, keys: Str) -> List<Int> {
  after_cover = sheets_in(book)[1..]
  var pages_alone = List<Text>(), keys_alone = List<Text>(), turns = List<Int>()
  for sheet in after_cover {
    expect run_command("{footer_of(sheet)} -o maze.svg -k key.svg") == CommandResult {}
    (page, key) = (saved("maze.svg"), saved("key.svg"))
    turns.push(check_maze(width, height, page, key))
    pages_alone.push(page)
    keys_alone.push(key)
  }

  layout.check_booklet(book, pages_alone, covers: 1)
  layout.check_booklet(keys, keys_alone, covers: 0)
  turns
}
