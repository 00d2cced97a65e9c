// Where the pages, the keys and a booklet's list go, and what's left when a save fails.
// test/destinations.sh tries the links and pipes of a real machine.
import server/scenarios { CommandResult, read_file, run_command }
import ../main { saved, small, with_tool }

test "the page is the same whether it's printed or saved" with scenarios {
  with_tool(() => {
    printed = run_command("{small} --seed 3")
    expect printed.exit_code == 0 and printed.stdout.starts_with("<svg ")
    expect run_command("{small} --seed 3 -o maze.svg") == CommandResult {}
    expect saved("maze.svg") == printed.stdout
  })
}

test "the key is saved only on request, and can be made later from the seed" with scenarios {
  with_tool(() => {
    expect run_command("{small} --seed 3 -o maze.svg --key key.svg") == CommandResult {}
    expect saved("key.svg").contains("to safety") and not saved("maze.svg").contains("to safety")
    expect run_command("{small} --seed 3 -k later.svg").stdout == saved("maze.svg")
    expect saved("later.svg") == saved("key.svg")
  })
}

test "a saved booklet is listed even without keys, and a printed one isn't" with scenarios {
  with_tool(() => {
    options = "{small} --seed 1 --count 2"
    expect run_command("{options} -o book.svg")
      == CommandResult { stdout: "Maze 1: 9 turns\nMaze 2: 25 turns\n" }
    expect run_command(options) == CommandResult { stdout: saved("book.svg") }
  })
}

test "a page that can't be saved is reported" with scenarios {
  with_tool(() => {
    expect run_command("{small} -o missing/maze.svg") == CommandResult {
      exit_code: 1,
      stderr: "slime: \"missing/maze.svg\": no such file or folder\n",
    }
  })
}

test "a key that can't be saved is reported, and the page is kept" with scenarios {
  with_tool(() => {
    expect run_command("{small} --seed 3 -o maze.svg -k missing/key.svg") == CommandResult {
      exit_code: 1,
      stderr: "slime: \"missing/key.svg\": no such file or folder\n",
    }

    expect saved("maze.svg") == run_command("{small} --seed 3").stdout
  })
}

test "the key never replaces the page" with scenarios {
  with_tool(() => {
    expect run_command("{small} --seed 3 -o maze.svg -k ./maze.svg") == CommandResult {
      exit_code: 2,
      stderr: "slime: --key is the same file as the page, so the key wasn't saved\n",
    }

    expect saved("maze.svg") == run_command("{small} --seed 3").stdout
  })
}

test "a long key that can't be saved leaves the whole page" with scenarios {
  set_time_limit(120s)
  (key, exit_code, word) = each(("./maze.svg", 2, "same"), ("missing/key.svg", 1, "missing"))
  with_tool(() => {
    options = "--seed 1 --width 10 --height 10 --level hard"
    refused = run_command("{options} -o maze.svg -k {key}")
    expect refused.exit_code == exit_code and refused.stdout == "" and refused.stderr.contains(word)
    expect saved("maze.svg") == run_command(options).stdout
    expect read_file("missing/key.svg") is none
  })
}

test "a booklet that can't be saved is reported, and has no keys" with scenarios {
  with_tool(() => {
    expect run_command("{small} --count 2 -o missing/book.svg -k keys.svg") == CommandResult {
      exit_code: 1,
      stderr: "slime: \"missing/book.svg\": no such file or folder\n",
    }

    expect read_file("keys.svg") is none
  })
}

test "keys that can't be saved leave the whole booklet, and no list" with scenarios {
  set_time_limit(120s)
  (key, exit_code, message) = each(
    ("./book.svg", 2, "--key is the same file as the page, so the key wasn't saved"),
    ("missing/keys.svg", 1, "\"missing/keys.svg\": no such file or folder"),
  )
  options = each("--seed 5 --count 2", "--seed 4 --width 4 --height 4 --count 2")
  with_tool(() => {
    expect run_command("{options} -o book.svg -k {key}")
      == CommandResult { exit_code, stderr: "slime: {message}\n" }
    expect saved("book.svg") == run_command(options).stdout
    expect read_file("missing/keys.svg") is none
  })
}
