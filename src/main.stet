import cli
import io
import ./designer { Level, Recipe }
import ./maze { Side }
import ./puzzle_page

// Makes a maze in which you have to outwit a slime, as an SVG page to print.
data Options {
  width: Side = 7,         // squares across
  height: Side = 7,        // squares down
  level: Level = :medium,  // how long the escape is
  seed: u64?,              // which maze to make; a random one if it's left out
  out: cli.File?,          // save the page here instead of printing it
}

Options is cli.Cli { level as "--level", out as "-o --out FILE" }

// A random seed is short enough to type back in from a printed page.
const random_seed_count = 1_000_000_000

fn run(options: Options) {
  seed = options.seed else u64(Random.below(random_seed_count))
  recipe = Recipe { width: options.width, height: options.height, level: options.level, seed }
  puzzle = designer.design(recipe)
  io.save_or_print(options.out?.path(), add => add(puzzle_page.draw(puzzle, recipe)))
}

fn main() -> u8 {
  options = cli.read<Options>("slime") catch e { return cli.report(e) }
  run(options) catch e { return io.report(1, "slime: {e}") }
  0
}
