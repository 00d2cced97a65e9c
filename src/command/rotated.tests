// What --rotate does to a maze, a booklet and their keys.
import server/scenarios { CommandResult, run_command }
import ../key_reader { lines_in }
import ../main { check_each_maze, check_maze, saved, small, with_tool }
import ../maze_reader { tables_on }
import ../svg { footer_of, number, sheets_in, words_on }
import ../tabletop { Spot }

test "a rotation of 0 changes nothing" with scenarios {
  options = each("--seed 2 --width 6 --height 5 --turns 12", "{small} --seed 1 --count 2")
  with_tool(() => {
    plain = run_command("{options} -k plain.svg")
    expect plain.exit_code == 0 and not plain.stdout.contains("--rotate")
    expect run_command("{options} --rotate 0 -k key.svg") == plain
    expect saved("key.svg") == saved("plain.svg")
  })
}

// Returns the reader's moves in a key, as they'd be called once its sheet was turned clockwise.
fn moves_in(key: Str, degrees: Int) -> List<Text> {
  clockwise: List<Text> = ["up", "right", "down", "left"]
  lines_in(key).map(line => {
    word = line[1].cut(' ').0
    if clockwise.find(word) is some(at) { clockwise[(at + degrees / 90) % 4] } else { word }
  })
}

test "whichever way round, a maze is the same puzzle and escape, and its footer makes it again"
    with scenarios {
  set_time_limit(120s)
  (width, height, length) = each(
    (6, 5, "--turns 12"),
    (4, 4, "--level easy"),
    (7, 7, "--level medium"),
    (4, 10, "--level hard"),
    (10, 6, "--turns 40"),
  )
  options = "--seed 2 --width {width} --height {height} {length}"
  with_tool(() => {
    upright = run_command("{options} -k upright.svg").stdout
    upright_key = saved("upright.svg")
    for degrees in [90, 180, 270] {
      command = "{options} --rotate {degrees}"
      expect run_command("{command} -o maze.svg -k key.svg") == CommandResult {}
      (page, key) = (saved("maze.svg"), saved("key.svg"))
      expect footer_of(page) == command and footer_of(key) == command
      expect tables_on(page) == [tables_on(upright)[0].turned(degrees)]
      expect moves_in(key, 0) == moves_in(upright_key, degrees)

      (across, down) = if degrees == 180 { (width, height) } else { (height, width) }
      expect check_maze(across, down, page, key) == lines_in(upright_key).size
    }
  })
}

fn spot_named(name: Str) -> Spot {
  (100 * Int(name[0] - 'A') + 50, 100 * number(name[1..]) - 50)
}

test "a rotated key names directions and squares as they are on its sheet" with scenarios {
  (degrees, you, slime, exit, first_turn) = each(
    (0, "D3", "C1", (0, -1), "1 | right to E3 | D1, then E1"),
    (90, "C4", "E3", (1, 0), "1 | down to C5 | E4, then E5"),
    (180, "C3", "D5", (0, 1), "1 | left to B3 | C5, then B5"),
    (270, "C3", "A4", (-1, 0), "1 | up to C2 | A3, then A2"),
  )
  with_tool(() => {
    options = "--seed 2 --width 6 --height 5 --turns 12 --rotate {degrees}"
    expect run_command("{options} -o maze.svg -k key.svg") == CommandResult {}
    maze = tables_on(saved("maze.svg"))[0]
    expect maze.you == spot_named(you) and maze.slime == spot_named(slime)

    // The slime starts beside the gap.
    expect maze.go(maze.slime, exit.0, exit.1) is some(spot) and maze.is_outside(spot)
    lines = lines_in(saved("key.svg"))
    expect lines[0].join(" | ") == first_turn and lines.size == 12
  })
}

test "a maze on its side warns of the slime's habit, and each sheet of its key gives it"
    with scenarios {
  with_tool(() => {
    expect run_command("--seed 1 --rotate 90 -o maze.svg -k key.svg") == CommandResult {}
    expect words_on(saved("maze.svg")).contains("Watch out: this slime goes up or down first!")

    key = saved("key.svg")
    expect sheets_in(key).map(sheet => words_on(sheet).count("The slime goes up or down first."))
      == [1, 1]
  })
}

test "a rotated booklet has the same list, and each maze rotated" with scenarios {
  set_time_limit(120s)
  (options, degrees, across, down, list) = each(
    ("--seed 5 --count 3", 180, 7, 7, "Maze 1: 14 turns\nMaze 2: 35 turns\nMaze 3: 56 turns\n"),
    ("{small} --seed 1 --count 2", 90, 5, 4, "Maze 1: 9 turns\nMaze 2: 25 turns\n"),
    ("{small} --seed 1 --count 2", 270, 5, 4, "Maze 1: 9 turns\nMaze 2: 25 turns\n"),
  )
  with_tool(() => {
    expect run_command("{options} --rotate {degrees} -o book.svg -k keys.svg")
      == CommandResult { stdout: list }

    (book, keys) = (saved("book.svg"), saved("keys.svg"))
    upright = run_command(options).stdout
    expect tables_on(book) == tables_on(upright).map(maze => maze.turned(degrees))
    expect sheets_in(book).map(sheet => "{footer_of(sheet)}")
      == sheets_in(upright).map(sheet => "{footer_of(sheet)} --rotate {degrees}")
    expect run_command(footer_of(book)).stdout == book
    _ = check_each_maze(across, down, book, keys)
  })
}
