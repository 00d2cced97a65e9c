// One maze and its key, as the command makes them.
import server/scenarios { CommandResult, run_command }
import ../key_reader { follow_key }
import ../layout
import ../main { check_maze, saved, small, with_tool }
import ../maze_reader { tables_on }
import ../recipe { Level }
import ../ruler
import ../svg { footer_of, sheets_in }

test "a maze is 7 by 7 and of medium length, unless the options say otherwise" with scenarios {
  with_tool(() => {
    page = run_command("--seed 1").stdout
    expect page.contains(">slime --seed 1 --width 7 --height 7 --level medium<")
  })
}

test "the command in the footer makes a random maze again" with scenarios {
  with_tool(() => {
    page = run_command("{small} --level easy").stdout
    expect run_command(footer_of(page)).stdout == page
    expect run_command("{small} --level easy").stdout != page
  })
}

fn check_pages(width: Int, height: Int, level: Level, seed: Int) {
  options = "--width {width} --height {height} --level {level.name} --seed {seed}"
  footer = ">slime --seed {seed} --width {width} --height {height} --level {level.name}<"
  with_tool(() => {
    page = run_command("{options} -k key.svg").stdout
    key = saved("key.svg")
    _ = check_maze(width, height, page, key)
    expect key.contains(footer) and page.contains(footer)
  })
}

test "someone with only a page and its key finds that every rule holds" with scenarios {
  set_time_limit(120s)
  (width, height) = each((4, 4), (7, 7), (10, 4), (5, 10))
  check_pages(width, height, each(Level.all), each(0..2))
}

test "a seed whose best draft needs no lure gives a maze that does" with scenarios {
  check_pages(10, 5, :medium, 3)
}

test "a maze of a chosen length takes just that many turns, and its footer says so" with scenarios {
  set_time_limit(120s)
  (width, height, turns) = each((7, 7, 61), (4, 4, 8), (4, 4, 20), (10, 10, 8), (8, 10, 99))
  options = "--seed 3 --width {width} --height {height} --turns {turns}"
  with_tool(() => {
    expect run_command("{options} -o maze.svg -k key.svg") == CommandResult {}
    (page, key) = (saved("maze.svg"), saved("key.svg"))
    expect check_maze(width, height, page, key) == turns
    expect page.contains(">slime {options}<") and key.contains(">slime {options}<")
  })
}

test "a key takes as many sheets as it needs to be read on paper" with scenarios {
  set_time_limit(120s)
  (options, turns, maps, sheets) = each(
    ("--seed 1 --width 10 --height 10 --level hard", 80, 18, 5),
    ("--seed 1 --width 4 --height 10 --level hard", 55, 16, 4),
    ("--seed 1 --level hard", 56, 12, 3),
    ("--seed 2", 28, 6, 1),
    ("--seed 1 --width 10 --height 10 --level easy", 20, 3, 1),
  )
  with_tool(() => {
    expect run_command("{options} -o maze.svg -k key.svg") == CommandResult {}
    (page, key) = (saved("maze.svg"), saved("key.svg"))
    layout.check_key(key)
    ruler.check_readable(key)
    expect follow_key(tables_on(page)[0], key) == turns
    expect tables_on(key).size == maps and sheets_in(key).size == sheets
  })
}
