// These tests run the real main on a simulated machine.
import server/scenarios { CommandResult, read_file, run_command }

const small = "--width 4 --height 5"

fn with_tool(scene: fn()) { scenarios.run(main, autostart: false, files: [], scene) }

test "the page is the same whether it's printed or saved" with scenarios {
  with_tool(() => {
    printed = run_command("{small} --seed 3")
    expect printed.exit_code == 0 and printed.stdout.starts_with("<svg ")
    expect run_command("{small} --seed 3 -o maze.svg") == CommandResult {}
    expect read_file("maze.svg") == printed.stdout
  })
}

test "the command in the footer makes a random maze again" with scenarios {
  with_tool(() => {
    page = run_command("{small} --level easy").stdout
    footer = page.cut_text(">slime ").1 else panic("the page has no footer")
    expect run_command(footer.cut('<').0).stdout == page
    expect run_command("{small} --level easy").stdout != page
  })
}

test "a wrong option is named, and nothing is made" with scenarios {
  (option, value) = each(("--width", "3"), ("--height", "11"), ("--level", "x"), ("--seed", "-1"))
  with_tool(() => {
    refused = run_command("{option} {value}")
    expect refused.exit_code == 2 and refused.stdout == "" and refused.stderr.contains(option)
  })
}

test "a page that can't be saved is reported" with scenarios {
  with_tool(() => {
    expect run_command("{small} -o missing/maze.svg") == CommandResult {
      exit_code: 1,
      stderr: "slime: \"missing/maze.svg\": no such file or folder\n",
    }
  })
}

test "the key is saved only on request, and can be made later from the seed" with scenarios {
  with_tool(() => {
    expect run_command("{small} --seed 3 -o maze.svg --key key.svg") == CommandResult {}
    expect read_file("key.svg") is some(key) and key.contains("to safety")
    expect read_file("maze.svg") is some(page) and not page.contains("to safety")
    expect run_command("{small} --seed 3 -k later.svg").stdout == read_file("maze.svg")
    expect read_file("later.svg") == read_file("key.svg")
  })
}

test "the key never replaces the page" with scenarios {
  with_tool(() => {
    expect run_command("{small} --seed 3 -o maze.svg -k ./maze.svg") == CommandResult {
      exit_code: 2,
      stderr: "slime: --key is the same file as --out, so the key wasn't saved\n",
    }

    expect read_file("maze.svg") == run_command("{small} --seed 3").stdout
  })
}
