// Options that the command refuses.
import server/scenarios { CommandResult, read_file, run_command }
import ../main { with_tool }

test "a wrong size, level or seed is named, and no page is printed" with scenarios {
  (option, value) = each(("--width", "3"), ("--height", "11"), ("--level", "x"), ("--seed", "-1"))
  with_tool(() => {
    refused = run_command("{option} {value}")
    expect refused.exit_code == 2 and refused.stdout == "" and refused.stderr.contains(option)
  })
}

test "a refusal names the option and what's allowed, and nothing is saved" with scenarios {
  bad_count = "--count must be a number from 2 to 20"
  bad_turns = "--turns must be one number from 8 to 37 at this size, or A-B with --count"
  bad_turns_at_7 = "--turns must be one number from 8 to 61 at this size, or A-B with --count"
  bad_range = "with --count, --turns must be A-B, each a number from 8 to 61 at this size"
  bad_level =
    "--level can't be given with --turns or --count: it's only for one maze with no exact length"
  bad_rotation = "--rotate must be 0, 90, 180 or 270"
  too_few = "--count 8 needs --turns A-B with B at least 7 more than A, not 10-16"
  too_few_by_default = "--count 14 needs --turns A-B with B at least 13 more than A, not 8-20"
  (options, message) = each(
    ("--seed 4 --width 11", "--width must be 4 to 10"),
    ("--width 6 --height 5 --turns 38", bad_turns),
    ("--width 6 --height 5 --turns many", bad_turns),
    ("--width 6 --height 5 --turns 9-20", bad_turns),
    ("--seed 4 --turns 9-20", bad_turns_at_7),
    ("--count 21", bad_count),
    ("--count -2", bad_count),
    ("--count many", bad_count),
    ("--count 3 --turns 20", bad_range),
    ("--count 3 --turns 20-62", bad_range),
    ("--turns 9 --level easy", bad_level),
    ("--count 3 --level medium", bad_level),
    ("--count 8 --turns 10-16", too_few),
    ("--seed 4 --width 4 --height 4 --count 14", too_few_by_default),
    ("--rotate 45", bad_rotation),
    ("--seed 4 --rotate 090", bad_rotation),
    ("--rotate -90", bad_rotation),
    ("--count 3 --rotate 360", bad_rotation),
  )
  with_tool(() => {
    expect run_command("{options} -o maze.svg -k key.svg")
      == CommandResult { exit_code: 2, stderr: "slime: {message} (see --help)\n" }
    expect read_file("maze.svg") is none and read_file("key.svg") is none
  })
}

test "a wrong rotation prints no page" with scenarios {
  with_tool(() => {
    expect run_command("--rotate left") == CommandResult {
      exit_code: 2,
      stderr: "slime: --rotate must be 0, 90, 180 or 270 (see --help)\n",
    }
  })
}
