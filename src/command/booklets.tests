// A booklet and its keys, as the command makes them.
import server/scenarios { CommandResult, run_command }
import ../main { check_each_maze, saved, small, with_tool }
import ../maze_reader { tables_on }
import ../svg { footer_of, numbers_in }

test "each maze in a booklet is what its footer makes, and keeps every rule" with scenarios {
  set_time_limit(120s)
  (options, width, height, lengths) = each(
    ("--seed 5 --count 8", 7, 7, "14 20 26 32 38 44 50 56"),
    ("--seed 1 --width 4 --height 4 --count 13", 4, 4, "8 9 10 11 12 13 14 15 16 17 18 19 20"),
    ("--seed 2 --width 6 --height 5 --count 4 --turns 9-37", 6, 5, "9 18 27 37"),
    ("--seed 21 --width 4 --height 4 --count 3 --turns 18-20 --rotate 270", 4, 4, "18 19 20"),
    (
      "--seed 9 --width 4 --height 5 --count 17",
      4,
      5,
      "9 10 11 12 13 14 15 16 17 18 19 20 21 22 23 24 25",
    ),
  )
  with_tool(() => {
    var list = ""
    for at, length in lengths.words().list() { list.add("Maze {at + 1}: {length} turns\n") }
    expect run_command("{options} -o book.svg -k keys.svg") == CommandResult { stdout: list }

    book = saved("book.svg")
    expect check_each_maze(width, height, book, saved("keys.svg")) == numbers_in(lengths)

    mazes = tables_on(book)
    for at, maze in mazes {
      expect not mazes[..at].any(earlier => earlier.looks_like(maze))
    }
  })
}

test "the command on the cover makes a random booklet again, printed or saved" with scenarios {
  with_tool(() => {
    book = run_command("{small} --count 2 -k keys.svg").stdout
    expect run_command("{footer_of(book)} -o book.svg -k later.svg").exit_code == 0
    expect saved("book.svg") == book and saved("later.svg") == saved("keys.svg")
    expect run_command("{small} --count 2").stdout != book
  })
}
