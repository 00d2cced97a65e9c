import cli
import io
import ./booklet { Booklet }
import ./booklet_pages
import ./designer
import ./key_page
import ./maze { Side }
import ./puzzle_page
import ./recipe { Level, short_seed_count }
import ./request { Wishes }

// Makes a maze in which you have to outwit a slime, or a booklet of them, as SVG to print.
data Options {
  width: Side = 7,   // squares across
  height: Side = 7,  // squares down
  level: Level?,     // about how long the escape is; medium if it's left out
  // the escape's exact length N, from 8 to 5/4 of the squares and at most 99; with --count, the
  // first and last mazes' lengths A-B, by default width + height and up to 4 times that
  turns: Text?,
  count: Text?,  // make a booklet of 2 to 20 mazes that get harder, and list it if it's saved
  // turn the maze clockwise by 0, 90, 180 or 270 degrees, after --width and --height give its size;
  // it's the same puzzle, so at 90 and 270 the slime goes up or down first (0 by default)
  rotate: Text?,
  seed: u64?,      // which maze to make; a random one if it's left out
  out: cli.File?,  // save the page here instead of printing it
  key: cli.File?,  // also save the key, which shows the quickest escape
}

Options is cli.Cli {
  level as "--level",
  turns as "--turns N|A-B",
  count as "--count N",
  rotate as "--rotate D",
  out as "-o --out FILE",
  key as "-k --key FILE"
}

type KeySharesPagesFile {}

fn run(options: Options) {
  wishes = Wishes {
    width: options.width,
    height: options.height,
    level: options.level,
    turns: options.turns,
    count: options.count,
    rotate: options.rotate,
    seed: options.seed else u64(Random.below(short_seed_count)),
  }

  (out, key) = (options.out?.path(), options.key?.path())
  match request.read(wishes) {
    :maze(recipe) => {
      puzzle = designer.design(recipe)
      save(out, puzzle_page.draw(puzzle, recipe), key, () => key_page.draw(puzzle, recipe))
    }
    :booklet(plan) => save_booklet(booklet.design(plan), out, key)
  }
}

fn save_booklet(made: Booklet, out: Path?, key: Path?) {
  // A list would spoil a file that's printed. This has to be asked before a save replaces the file
  // that standard output leads to.
  is_printed = out is none or is_standard_output(out) or is_standard_output(key)
  save(out, booklet_pages.draw(made), key, () => booklet_pages.draw_keys(made))
  if is_printed { return }

  io.with_stdout(add => for line in booklet_pages.contents(made) { add("{line}\n") })
}

fn is_standard_output(destination: Path?) -> Bool {
  path = destination else return false
  standard_output = io.stat("/dev/stdout")

  // A name that can't be looked up is reported when its turn comes to be saved, so that a mistake
  // in the keys' name doesn't cost the booklet.
  leads_to(path, standard_output) catch io.Error(_) { false }
}

fn save(out: Path?, drawing: Str, key_out: Path?, draw_key: fn() -> Text) {
  page: Path = out else "/dev/stdout"

  // Saving puts a new file in place of the old, and standard output may still lead to the old one.
  old_file = if key_out is none { none } else { io.stat(page) }
  io.save_or_print(out, add => add(drawing))

  key = key_out else return

  // Two names can only be compared once the file exists, so this comes after the page is saved.
  if leads_to(key, io.stat(page)) or leads_to(key, old_file) { fail KeySharesPagesFile {} }
  io.save_or_print(key, add => add(draw_key()))
}

fn leads_to(path: Path, file: io.Stat?) -> Bool {
  file is some(wanted) and io.stat(path) is some(found) and found.is_same_file(wanted)
}

fn main() -> u8 {
  options = cli.read<Options>("slime") catch e { return cli.report(e) }
  run(options) catch e {
    return match e {
      io.Error(reason) => io.report(1, "slime: {reason}")
      request.Refusal(refusal) => cli.report(cli.invalid("slime", refusal.message()))
      KeySharesPagesFile(_) =>
        io.report(2, "slime: --key is the same file as the page, so the key wasn't saved")
    }
  }

  0
}
