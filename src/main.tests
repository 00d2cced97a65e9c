// These tests run the real main on a simulated machine.
import codec
import sha256
import server/scenarios { CommandResult, read_file, run_command }
import ./key_reader { follow_key, lines_in }
import ./layout
import ./ruler
import ./tabletop { Spot, between, number, sheets_in, tables_on, words_on }

const small = "--width 4 --height 5"

fn with_tool(scene: fn()) { scenarios.run(main, autostart: false, files: [], scene) }

fn saved(name: Str) -> Text { read_file(name) else panic("there's no {name}") }

test "the page is the same whether it's printed or saved" with scenarios {
  with_tool(() => {
    printed = run_command("{small} --seed 3")
    expect printed.exit_code == 0 and printed.stdout.starts_with("<svg ")
    expect run_command("{small} --seed 3 -o maze.svg") == CommandResult {}
    expect saved("maze.svg") == printed.stdout
  })
}

test "the command in the footer makes a random maze again" with scenarios {
  with_tool(() => {
    page = run_command("{small} --level easy").stdout
    expect run_command(footer_of(page)).stdout == page
    expect run_command("{small} --level easy").stdout != page
  })
}

// Pages that are already printed rely on these. If a change gives other mazes, those pages lose
// their keys, so mend the change and not the file.
const known_mazes: Str = embed "known_mazes.txt"

test "an old page's footer still gives the maze that was printed on it" with scenarios {
  set_time_limit(120s)
  entries = known_mazes.trim_end().split_text("\n\n").list()
  (footer, drawing) = entries[each(0..entries.size)].cut('\n')
  with_tool(() => {
    page = run_command(footer.trim_prefix("slime ")).stdout
    expect page.contains(">{footer}<")
    expect drawing == tables_on(page)[0].sketch()
  })
}

test "a maze is 7 by 7 and of medium length, unless the options say otherwise" with scenarios {
  with_tool(() => {
    page = run_command("--seed 1").stdout
    expect page.contains(">slime --seed 1 --width 7 --height 7 --level medium<")
  })
}

test "a wrong option is named, and nothing is made" with scenarios {
  (option, value) = each(("--width", "3"), ("--height", "11"), ("--level", "x"), ("--seed", "-1"))
  with_tool(() => {
    refused = run_command("{option} {value}")
    expect refused.exit_code == 2 and refused.stdout == "" and refused.stderr.contains(option)
  })
}

test "a page that can't be saved is reported" with scenarios {
  with_tool(() => {
    expect run_command("{small} -o missing/maze.svg") == CommandResult {
      exit_code: 1,
      stderr: "slime: \"missing/maze.svg\": no such file or folder\n",
    }
  })
}

test "a key that can't be saved is reported, and the page is kept" with scenarios {
  with_tool(() => {
    expect run_command("{small} --seed 3 -o maze.svg -k missing/key.svg") == CommandResult {
      exit_code: 1,
      stderr: "slime: \"missing/key.svg\": no such file or folder\n",
    }

    expect saved("maze.svg") == run_command("{small} --seed 3").stdout
  })
}

test "the key is saved only on request, and can be made later from the seed" with scenarios {
  with_tool(() => {
    expect run_command("{small} --seed 3 -o maze.svg --key key.svg") == CommandResult {}
    expect saved("key.svg").contains("to safety") and not saved("maze.svg").contains("to safety")
    expect run_command("{small} --seed 3 -k later.svg").stdout == saved("maze.svg")
    expect saved("later.svg") == saved("key.svg")
  })
}

test "the key never replaces the page" with scenarios {
  with_tool(() => {
    expect run_command("{small} --seed 3 -o maze.svg -k ./maze.svg") == CommandResult {
      exit_code: 2,
      stderr: "slime: --key is the same file as the page, so the key wasn't saved\n",
    }

    expect saved("maze.svg") == run_command("{small} --seed 3").stdout
  })
}

// Checks every rule of one maze from its page and its key alone, and returns the turns it takes.
fn check_maze(width: Int, height: Int, page: Str, key: Str) -> Int {
  [maze] = tables_on(page) else panic("the page should have one maze")
  expect maze.size == (100 * width, 100 * height) and maze.is_connected()

  layout.check_page(page)
  layout.check_key(key)
  ruler.check_readable(key)

  turns = follow_key(maze, key)
  expect key.contains("takes {turns} turns.") and page.contains("in {turns} turns?")
  expect maze.can_win(turns) and not maze.can_win(turns - 1)

  // So a shortest walk takes fewer turns than any win.
  expect maze.can_win(turns - 1, has_slime: false)
  expect not maze.can_win(Int.max_value(), may_lure: false)
  turns
}

fn check_pages(width: Int, height: Int, level: Level, seed: Int) {
  options = "--width {width} --height {height} --level {level.name} --seed {seed}"
  footer = ">slime --seed {seed} --width {width} --height {height} --level {level.name}<"
  with_tool(() => {
    page = run_command("{options} -k key.svg").stdout
    key = saved("key.svg")
    _ = check_maze(width, height, page, key)
    expect key.contains(footer) and page.contains(footer)
  })
}

test "someone with only the two pages finds that every rule holds" with scenarios {
  set_time_limit(120s)
  (width, height) = each((4, 4), (7, 7), (10, 4), (5, 10))
  check_pages(width, height, each(Level.all), each(0..2))
}

test "a seed whose best draft needs no lure gives one that does" with scenarios {
  check_pages(10, 5, :medium, 3)
}

test "a key takes as many sheets as it needs to be read on paper" with scenarios {
  set_time_limit(120s)
  (options, turns, maps, sheets) = each(
    ("--seed 1 --width 10 --height 10 --level hard", 80, 18, 5),
    ("--seed 1 --width 4 --height 10 --level hard", 55, 16, 4),
    ("--seed 1 --level hard", 56, 12, 3),
    ("--seed 2", 28, 6, 1),
    ("--seed 1 --width 10 --height 10 --level easy", 20, 3, 1),
  )
  with_tool(() => {
    expect run_command("{options} -o maze.svg -k key.svg") == CommandResult {}
    (page, key) = (saved("maze.svg"), saved("key.svg"))
    layout.check_key(key)
    ruler.check_readable(key)
    expect follow_key(tables_on(page)[0], key) == turns
    expect tables_on(key).size == maps and sheets_in(key).size == sheets
  })
}

fn hash_of(name: Str) -> Text { codec.hex(sha256.sha256(saved(name))) }

test "a key of one sheet has just its pinned bytes" with scenarios {
  with_tool(() => {
    expect run_command("--seed 2 -o maze.svg -k key.svg") == CommandResult {}
    expect hash_of("key.svg") == "12911620ef09353cc1473111cb39ce7b27107cbaf373c4d6c7a66ccc6fee8b45"
  })
}

test "a maze's page and key have just their pinned bytes" with scenarios {
  set_time_limit(120s)
  (options, page_hash, key_hash) = each(
    // This key has several sheets.
    (
      "--seed 1 --level hard",
      "e8757abaaa9058681075a81d57d91b8807d99016932e0a58604c82ca1e111fbb",
      "6bcc09026c66ebf080f55a9d498dc6f0e8115c1a09e1234bea1b95bb81795b83",
    ),
    // This maze is rotated, but needs no warning.
    (
      "--seed 1 --rotate 180",
      "e57f47485cf50b1efc9062aa3fdbe5824f635a217933db39c44f11685f7a3dd5",
      "ed3c239337df78a30c6de9dc494f8c9e1d4757287589e1abc73e46bd27e59cf5",
    ),
    // This is the footer of a maze that a booklet replaces, as a mirror image of another.
    (
      "--seed 932772701 --width 4 --height 4 --turns 20",
      "eee84d2016adf196afe79233d74a96f03e340a3e7fe3aa6d2133ca7c6fe834a6",
      "50c61712836be0f82b4efd41518e758b05cbd033457d90b932ff730fa14ca418",
    ),
  )
  with_tool(() => {
    expect run_command("{options} -o maze.svg -k key.svg") == CommandResult {}
    expect hash_of("maze.svg") == page_hash and hash_of("key.svg") == key_hash
  })
}

test "a booklet with two mazes a quarter turn apart keeps both, and has just its pinned bytes"
    with scenarios {
  set_time_limit(120s)
  with_tool(() => {
    options = "--seed 37 --width 4 --height 4 --count 8"
    expect run_command("{options} -o book.svg -k keys.svg").exit_code == 0
    expect hash_of("book.svg") == "e5b40df5eaa58618bd152b29c50d68910e4aef67dc584c23370122c145730c26"
    expect hash_of("keys.svg") == "a3adba36d6bc17df3371c317012add9d970a6e91de943a559e3e443e2bb798b4"
  })
}

test "a long key that can't be saved leaves the whole page" with scenarios {
  set_time_limit(120s)
  (key, exit_code, word) = each(("./maze.svg", 2, "same"), ("missing/key.svg", 1, "missing"))
  with_tool(() => {
    options = "--seed 1 --width 10 --height 10 --level hard"
    refused = run_command("{options} -o maze.svg -k {key}")
    expect refused.exit_code == exit_code and refused.stdout == "" and refused.stderr.contains(word)
    expect saved("maze.svg") == run_command(options).stdout
    expect read_file("missing/key.svg") is none
  })
}

test "a maze of a chosen length takes just that many turns, and its footer says so" with scenarios {
  set_time_limit(120s)
  (width, height, turns) = each((7, 7, 61), (4, 4, 8), (4, 4, 20), (10, 10, 8), (8, 10, 99))
  options = "--seed 3 --width {width} --height {height} --turns {turns}"
  with_tool(() => {
    expect run_command("{options} -o maze.svg -k key.svg") == CommandResult {}
    (page, key) = (saved("maze.svg"), saved("key.svg"))
    expect check_maze(width, height, page, key) == turns
    expect page.contains(">slime {options}<") and key.contains(">slime {options}<")
  })
}

test "a refusal names the option and what's allowed, and nothing is made" with scenarios {
  bad_count = "--count must be a number from 2 to 20"
  bad_turns = "--turns must be one number from 8 to 37 at this size, or A-B with --count"
  bad_range = "with --count, --turns must be A-B, each a number from 8 to 61 at this size"
  bad_level =
    "--level can't be given with --turns or --count: it's only for one maze with no exact length"
  bad_rotation = "--rotate must be 0, 90, 180 or 270"
  too_few = "--count 8 needs --turns A-B with B at least 7 more than A, not 10-16"
  (options, message) = each(
    ("--width 6 --height 5 --turns 38", bad_turns),
    ("--width 6 --height 5 --turns many", bad_turns),
    ("--width 6 --height 5 --turns 9-20", bad_turns),
    ("--count 21", bad_count),
    ("--count -2", bad_count),
    ("--count many", bad_count),
    ("--count 3 --turns 20", bad_range),
    ("--count 3 --turns 20-62", bad_range),
    ("--turns 9 --level easy", bad_level),
    ("--count 3 --level medium", bad_level),
    ("--count 8 --turns 10-16", too_few),
    ("--rotate 45", bad_rotation),
    ("--rotate -90", bad_rotation),
    ("--count 3 --rotate 360", bad_rotation),
  )
  with_tool(() => {
    expect run_command("{options} -o maze.svg -k key.svg")
      == CommandResult { exit_code: 2, stderr: "slime: {message} (see --help)\n" }
    expect read_file("maze.svg") is none and read_file("key.svg") is none
  })
}

fn footer_of(sheet: Str) -> Str { between(sheet, ">slime ", "<") }

// Makes each of a booklet's mazes alone from its footer, and checks its rules, and that the booklet
// and its keys have the same sheets. Returns the turns that each maze takes.
fn check_each_maze(width: Int, height: Int, book: Str, keys: Str) -> List<Int> {
  after_cover = sheets_in(book)[1..]
  var pages_alone = List<Text>(), keys_alone = List<Text>(), turns = List<Int>()
  for sheet in after_cover {
    expect run_command("{footer_of(sheet)} -o maze.svg -k key.svg") == CommandResult {}
    (page, key) = (saved("maze.svg"), saved("key.svg"))
    turns.push(check_maze(width, height, page, key))
    pages_alone.push(page)
    keys_alone.push(key)
  }

  layout.check_booklet(book, pages_alone, covers: 1)
  layout.check_booklet(keys, keys_alone, covers: 0)
  turns
}

test "each maze in a booklet is what its footer makes, and keeps every rule" with scenarios {
  set_time_limit(120s)
  (options, width, height, lengths) = each(
    ("--seed 5 --count 8", 7, 7, "14 20 26 32 38 44 50 56"),
    ("--seed 1 --width 4 --height 4 --count 13", 4, 4, "8 9 10 11 12 13 14 15 16 17 18 19 20"),
    ("--seed 2 --width 6 --height 5 --count 4 --turns 9-37", 6, 5, "9 18 27 37"),
    ("--seed 21 --width 4 --height 4 --count 3 --turns 18-20 --rotate 270", 4, 4, "18 19 20"),
    (
      "--seed 9 --width 4 --height 5 --count 17",
      4,
      5,
      "9 10 11 12 13 14 15 16 17 18 19 20 21 22 23 24 25",
    ),
  )
  with_tool(() => {
    var list = ""
    for at, length in lengths.words().list() { list.add("Maze {at + 1}: {length} turns\n") }
    expect run_command("{options} -o book.svg -k keys.svg") == CommandResult { stdout: list }

    book = saved("book.svg")
    expect check_each_maze(width, height, book, saved("keys.svg")) == lengths.words().map(number)

    mazes = tables_on(book)
    for at, maze in mazes {
      expect not mazes[..at].any(earlier => earlier.looks_like(maze))
    }
  })
}

test "the command on the cover makes a random booklet again, printed or saved" with scenarios {
  with_tool(() => {
    book = run_command("{small} --count 2 -k keys.svg").stdout
    expect run_command("{footer_of(book)} -o book.svg -k later.svg").exit_code == 0
    expect saved("book.svg") == book and saved("later.svg") == saved("keys.svg")
    expect run_command("{small} --count 2").stdout != book
  })
}

test "a saved booklet is listed even without keys, and a printed one isn't" with scenarios {
  with_tool(() => {
    options = "{small} --seed 1 --count 2"
    expect run_command("{options} -o book.svg")
      == CommandResult { stdout: "Maze 1: 9 turns\nMaze 2: 25 turns\n" }
    expect run_command(options) == CommandResult { stdout: saved("book.svg") }
  })
}

test "keys that can't be saved leave the whole booklet, and no list" with scenarios {
  set_time_limit(120s)
  (key, exit_code, message) = each(
    ("./book.svg", 2, "--key is the same file as the page, so the key wasn't saved"),
    ("missing/keys.svg", 1, "\"missing/keys.svg\": no such file or folder"),
  )
  with_tool(() => {
    expect run_command("--seed 5 --count 2 -o book.svg -k {key}")
      == CommandResult { exit_code, stderr: "slime: {message}\n" }
    expect saved("book.svg") == run_command("--seed 5 --count 2").stdout
  })
}

test "a booklet that can't be saved is reported, and has no keys" with scenarios {
  with_tool(() => {
    expect run_command("{small} --count 2 -o missing/book.svg -k keys.svg") == CommandResult {
      exit_code: 1,
      stderr: "slime: \"missing/book.svg\": no such file or folder\n",
    }

    expect read_file("keys.svg") is none
  })
}

test "a rotated key names directions and squares as they are on its sheet" with scenarios {
  (degrees, you, slime, exit, first_turn) = each(
    (0, "D3", "C1", (0, -1), "1 | right to E3 | D1, then E1"),
    (90, "C4", "E3", (1, 0), "1 | down to C5 | E4, then E5"),
    (180, "C3", "D5", (0, 1), "1 | left to B3 | C5, then B5"),
    (270, "C3", "A4", (-1, 0), "1 | up to C2 | A3, then A2"),
  )
  with_tool(() => {
    options = "--seed 2 --width 6 --height 5 --turns 12 --rotate {degrees}"
    expect run_command("{options} -o maze.svg -k key.svg") == CommandResult {}
    maze = tables_on(saved("maze.svg"))[0]
    expect maze.you == spot_named(you) and maze.slime == spot_named(slime)

    // The slime starts beside the gap.
    expect maze.go(maze.slime, exit.0, exit.1) is some(spot) and maze.is_outside(spot)
    lines = lines_in(saved("key.svg"))
    expect lines[0].join(" | ") == first_turn and lines.size == 12
  })
}

fn spot_named(name: Str) -> Spot {
  (100 * Int(name[0] - 'A') + 50, 100 * number(name[1..]) - 50)
}

test "a rotation of 0 changes nothing" with scenarios {
  options = each("--seed 2 --width 6 --height 5 --turns 12", "{small} --seed 1 --count 2")
  with_tool(() => {
    plain = run_command("{options} -k plain.svg")
    expect plain.exit_code == 0 and not plain.stdout.contains("--rotate")
    expect run_command("{options} --rotate 0 -k key.svg") == plain
    expect saved("key.svg") == saved("plain.svg")
  })
}

// Returns the reader's moves in a key, as they'd be called once its sheet was turned clockwise.
fn moves_in(key: Str, degrees: Int) -> List<Text> {
  clockwise: List<Text> = ["up", "right", "down", "left"]
  lines_in(key).map(line => {
    word = line[1].cut(' ').0
    if clockwise.find(word) is some(at) { clockwise[(at + degrees / 90) % 4] } else { word }
  })
}

test "whichever way round, it's the same puzzle and escape, and its footer makes it again"
    with scenarios {
  set_time_limit(120s)
  (width, height, length) = each(
    (6, 5, "--turns 12"),
    (4, 4, "--level easy"),
    (7, 7, "--level medium"),
    (4, 10, "--level hard"),
    (10, 6, "--turns 40"),
  )
  options = "--seed 2 --width {width} --height {height} {length}"
  with_tool(() => {
    upright = run_command("{options} -k upright.svg").stdout
    upright_key = saved("upright.svg")
    for degrees in [90, 180, 270] {
      command = "{options} --rotate {degrees}"
      expect run_command("{command} -o maze.svg -k key.svg") == CommandResult {}
      (page, key) = (saved("maze.svg"), saved("key.svg"))
      expect footer_of(page) == command and footer_of(key) == command
      expect tables_on(page) == [tables_on(upright)[0].turned(degrees)]
      expect moves_in(key, 0) == moves_in(upright_key, degrees)

      (across, down) = if degrees == 180 { (width, height) } else { (height, width) }
      expect check_maze(across, down, page, key) == lines_in(upright_key).size
    }
  })
}

test "a rotated booklet has the same list, and each maze rotated" with scenarios {
  set_time_limit(120s)
  (options, degrees, across, down, list) = each(
    ("--seed 5 --count 3", 180, 7, 7, "Maze 1: 14 turns\nMaze 2: 35 turns\nMaze 3: 56 turns\n"),
    ("{small} --seed 1 --count 2", 90, 5, 4, "Maze 1: 9 turns\nMaze 2: 25 turns\n"),
    ("{small} --seed 1 --count 2", 270, 5, 4, "Maze 1: 9 turns\nMaze 2: 25 turns\n"),
  )
  with_tool(() => {
    expect run_command("{options} --rotate {degrees} -o book.svg -k keys.svg")
      == CommandResult { stdout: list }

    (book, keys) = (saved("book.svg"), saved("keys.svg"))
    upright = run_command(options).stdout
    expect tables_on(book) == tables_on(upright).map(maze => maze.turned(degrees))
    expect sheets_in(book).map(sheet => "{footer_of(sheet)}")
      == sheets_in(upright).map(sheet => "{footer_of(sheet)} --rotate {degrees}")
    expect run_command(footer_of(book)).stdout == book
    _ = check_each_maze(across, down, book, keys)
  })
}

test "a wrong rotation prints no page" with scenarios {
  with_tool(() => {
    expect run_command("--rotate left") == CommandResult {
      exit_code: 2,
      stderr: "slime: --rotate must be 0, 90, 180 or 270 (see --help)\n",
    }
  })
}

test "a maze on its side warns of the slime's habit, and each sheet of its key gives it"
    with scenarios {
  with_tool(() => {
    expect run_command("--seed 1 --rotate 90 -o maze.svg -k key.svg") == CommandResult {}
    expect words_on(saved("maze.svg")).contains("Watch out: this slime goes up or down first!")

    key = saved("key.svg")
    expect sheets_in(key).map(sheet => words_on(sheet).count("The slime goes up or down first."))
      == [1, 1]
  })
}

// These seeds are in print: the cover's, and then each maze's. So maze k's is at k.
test "a booklet's mirrored maze is replaced, and the others keep their places" with scenarios {
  set_time_limit(120s)
  (options, repeat, old_seeds) = each(
    (
      "--seed 1 --width 4 --height 4 --count 13",
      13,
      """
        1 702921833 520436619 574105700 391328602 697178416 143572036 71045216 381184446 867152484
        551709863 932572442 957218166 932772701
        """,
    ),
    (
      "--seed 21 --width 4 --height 4 --count 3 --turns 18-20 --rotate 270",
      2,
      """
        21 30961861 806722735 681680621
        """,
    ),
    (
      "--seed 9 --width 4 --height 5 --count 17",
      12,
      """
        9 2583439 251489372 132462250 732694425 920585018 744408710 682875410 503993385 149441397
        453817237 752077850 989175444 171564926 760505509 932555143 947797579 51338859
        """,
    ),
  )
  with_tool(() => {
    expect run_command("{options} -o book.svg -k keys.svg").exit_code == 0
    sheets = sheets_in(saved("book.svg"))
    expect sheets.size == old_seeds.words().count()
    for at, seed in old_seeds.words().list() {
      expect footer_of(sheets[at]).starts_with("--seed {seed} ") == (at != repeat)
    }
  })
}
