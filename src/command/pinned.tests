// Pages that are already printed rely on the mazes, seeds and files that are pinned here, and in
// test/known_seeds.sh. If a change gives other mazes, those pages lose their keys, so mend the
// change and not what's pinned.
import codec
import sha256
import server/scenarios { CommandResult, run_command }
import ../main { saved, with_tool }
import ../maze_reader { tables_on }
import ../svg { footer_of, sheets_in }

const known_mazes: Str = embed "known_mazes.txt"

test "an old page's footer still gives the maze that was printed on it" with scenarios {
  set_time_limit(120s)
  entries = known_mazes.trim_end().split_text("\n\n").list()
  (footer, drawing) = entries[each(0..entries.size)].cut('\n')
  with_tool(() => {
    page = run_command(footer.trim_prefix("slime ")).stdout
    expect page.contains(">{footer}<")
    expect drawing == tables_on(page)[0].sketch()
  })
}

// These seeds are in print: the cover's, and then each maze's. So maze k's is at k.
test "a booklet's mirrored maze is replaced, and the others keep their places" with scenarios {
  set_time_limit(120s)
  (options, repeat, old_seeds) = each(
    (
      "--seed 1 --width 4 --height 4 --count 13",
      13,
      """
        1 702921833 520436619 574105700 391328602 697178416 143572036 71045216 381184446 867152484
        551709863 932572442 957218166 932772701
        """,
    ),
    (
      "--seed 21 --width 4 --height 4 --count 3 --turns 18-20 --rotate 270",
      2,
      """
        21 30961861 806722735 681680621
        """,
    ),
    (
      "--seed 9 --width 4 --height 5 --count 17",
      12,
      """
        9 2583439 251489372 132462250 732694425 920585018 744408710 682875410 503993385 149441397
        453817237 752077850 989175444 171564926 760505509 932555143 947797579 51338859
        """,
    ),
  )
  with_tool(() => {
    expect run_command("{options} -o book.svg -k keys.svg").exit_code == 0
    sheets = sheets_in(saved("book.svg"))
    expect sheets.size == old_seeds.words().count()
    for at, seed in old_seeds.words().list() {
      expect footer_of(sheets[at]).starts_with("--seed {seed} ") == (at != repeat)
    }
  })
}

fn hash_of(name: Str) -> Text { codec.hex(sha256.sha256(saved(name))) }

test "a key of one sheet has just its pinned bytes" with scenarios {
  with_tool(() => {
    expect run_command("--seed 2 -o maze.svg -k key.svg") == CommandResult {}
    expect hash_of("key.svg") == "12911620ef09353cc1473111cb39ce7b27107cbaf373c4d6c7a66ccc6fee8b45"
  })
}

test "a maze's page and key have just their pinned bytes" with scenarios {
  set_time_limit(120s)
  (options, page_hash, key_hash) = each(
    // This key has several sheets.
    (
      "--seed 1 --level hard",
      "e8757abaaa9058681075a81d57d91b8807d99016932e0a58604c82ca1e111fbb",
      "6bcc09026c66ebf080f55a9d498dc6f0e8115c1a09e1234bea1b95bb81795b83",
    ),
    // This maze is rotated, but needs no warning.
    (
      "--seed 1 --rotate 180",
      "e57f47485cf50b1efc9062aa3fdbe5824f635a217933db39c44f11685f7a3dd5",
      "ed3c239337df78a30c6de9dc494f8c9e1d4757287589e1abc73e46bd27e59cf5",
    ),
    // This is the footer of a maze that a booklet replaces, as a mirror image of another.
    (
      "--seed 932772701 --width 4 --height 4 --turns 20",
      "eee84d2016adf196afe79233d74a96f03e340a3e7fe3aa6d2133ca7c6fe834a6",
      "50c61712836be0f82b4efd41518e758b05cbd033457d90b932ff730fa14ca418",
    ),
  )
  with_tool(() => {
    expect run_command("{options} -o maze.svg -k key.svg") == CommandResult {}
    expect hash_of("maze.svg") == page_hash and hash_of("key.svg") == key_hash
  })
}

test "a booklet with two mazes a quarter turn apart keeps both, and has just its pinned bytes"
    with scenarios {
  set_time_limit(120s)
  with_tool(() => {
    options = "--seed 37 --width 4 --height 4 --count 8"
    expect run_command("{options} -o book.svg -k keys.svg").exit_code == 0
    expect hash_of("book.svg") == "e5b40df5eaa58618bd152b29c50d68910e4aef67dc584c23370122c145730c26"
    expect hash_of("keys.svg") == "a3adba36d6bc17df3371c317012add9d970a6e91de943a559e3e443e2bb798b4"
  })
}

test "a booklet of tall mazes has just its pinned list and bytes" with scenarios {
  set_time_limit(120s)
  list =
    "Maze 1: 14 turns\nMaze 2: 23 turns\nMaze 3: 32 turns\nMaze 4: 41 turns\nMaze 5: 50 turns\n"
  with_tool(() => {
    expect run_command("--seed 4 --width 4 --height 10 --count 5 -o book.svg")
      == CommandResult { stdout: list }
    expect hash_of("book.svg") == "835642679952c908ed07929310398b15b7ed27d3e523f5a771d13a030388e4e9"
  })
}

test "a booklet on its side, with its warnings, has just its pinned list and bytes" with scenarios {
  options = "--seed 18446744073709551615 --width 5 --height 4 --count 3 --turns 8-25 --rotate 90"
  with_tool(() => {
    expect run_command("{options} -o book.svg -k keys.svg")
      == CommandResult { stdout: "Maze 1: 8 turns\nMaze 2: 16 turns\nMaze 3: 25 turns\n" }
    expect hash_of("book.svg") == "94bf53899c8f498f57067455d20d8534cbf6ba87f0494fe5cbfade5725709fc7"
    expect hash_of("keys.svg") == "3e4eb6c1224b384a69f1f5394ee5ed78a8ec64b721604188378ca01d20af703f"
  })
}
