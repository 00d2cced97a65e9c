import cli
import io
import ./designer { Level, Recipe }
import ./key_page
import ./maze { Side }
import ./puzzle_page

// Makes a maze in which you have to outwit a slime, as an SVG page to print.
data Options {
  width: Side = 7,         // squares across
  height: Side = 7,        // squares down
  level: Level = :medium,  // how long the escape is
  seed: u64?,              // which maze to make; a random one if it's left out
  out: cli.File?,          // save the page here instead of printing it
  key: cli.File?,          // also save the key, which shows the quickest escape
}

Options is cli.Cli {
  level as "--level", out as "-o --out FILE", key as "-k --key FILE"
}

// A random seed is short enough to type back in from a printed page.
const random_seed_count = 1_000_000_000

type KeyWouldReplacePage {}

fn run(options: Options) {
  seed = options.seed else u64(Random.below(random_seed_count))
  recipe = Recipe { width: options.width, height: options.height, level: options.level, seed }
  puzzle = designer.design(recipe)
  out = options.out?.path()
  io.save_or_print(out, add => add(puzzle_page.draw(puzzle, recipe)))

  key = options.key?.path() else return

  // Two names can only be compared once the file exists, so this comes after the page is saved.
  if out is some(page) and io.is_same_file(page, key) { fail KeyWouldReplacePage {} }
  io.save_or_print(key, add => add(key_page.draw(puzzle, recipe)))
}

fn main() -> u8 {
  options = cli.read<Options>("slime") catch e { return cli.report(e) }
  run(options) catch e {
    return match e {
      io.Error(reason) => io.report(1, "slime: {reason}")
      KeyWouldReplacePage(_) =>
        io.report(2, "slime: --key is the same file as --out, so the key wasn't saved")
    }
  }

  0
}
