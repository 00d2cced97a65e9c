// Works out what the options ask for, or why it can't be made.
import ./maze { Side }
import ./recipe { Count, Length, Level, Plan, Recipe, max_count, max_turns, min_count, min_turns }
import ./rotation { Rotation }

// `turns`, `count` and `rotate` are as they were typed, so that any mistake in them can be answered
// with what's allowed.
pub data Wishes {
  width: Side,
  height: Side,
  level: Level?,
  turns: Text?,
  count: Text?,
  rotate: Text?,
  seed: u64,
}

pub type Request = maze(Recipe) | booklet(Plan)

pub type Refusal =
  | level_with_lengths
  | bad_count
  | bad_rotation
  | bad_turns(limit: Int)
  | bad_range(limit: Int)
  | too_few_lengths(count: Count, first: Int, last: Int)

pub fn Refusal.message(self) -> LogLine {
  match self {
    :level_with_lengths =>
      "--level can't be given with --turns or --count: it's only for one maze with no exact length"
    :bad_count => "--count must be a number from {min_count} to {max_count}"
    :bad_rotation => "--rotate must be 0, 90, 180 or 270"
    :bad_turns(limit) =>
      "--turns must be one number from {min_turns} to {limit} at this size, or A-B with --count"
    :bad_range(limit) =>
      "with --count, --turns must be A-B, each a number from {min_turns} to {limit} at this size"
    :too_few_lengths(count, first, last) => "--count {count} needs --turns A-B with B at least {count - 1} more than A, not {first}-{last}"
  }
}

pub fn read(wishes: Wishes) -> Request {
  if wishes.level is not none and (wishes.turns is not none or wishes.count is not none) {
    fail Refusal.level_with_lengths
  }

  Wishes { width, height, seed, .. } = wishes
  rotation = rotation_for(wishes)
  count_text = wishes.count
    else return :maze(Recipe { width, height, length: length_for(wishes), seed, rotation })

  count = count_in(count_text) else fail Refusal.bad_count
  (first, last) = range_for(wishes)
  if last - first < count - 1 { fail Refusal.too_few_lengths(count, first, last) }
  :booklet(Plan { width, height, count, first, last, seed, rotation })
}

fn rotation_for(wishes: Wishes) -> Rotation {
  text = wishes.rotate else return :upright
  Rotation.all.first_where(rotation => text == "{rotation.degrees}") else fail Refusal.bad_rotation
}

fn length_for(wishes: Wishes) -> Length {
  text = wishes.turns else return :level(wishes.level else :medium)
  limit = max_turns(wishes.width, wishes.height)
  :turns(turns_in(text, limit) else fail Refusal.bad_turns(limit))
}

// Returns the turns of a booklet's first and last mazes.
fn range_for(wishes: Wishes) -> (Int, Int) {
  limit = max_turns(wishes.width, wishes.height)
  text = wishes.turns else {
    first = wishes.width + wishes.height
    return (first, min(4 * first, limit))
  }

  range_in(text, limit) else fail Refusal.bad_range(limit)
}

fn count_in(text: Str) -> Count? { Count.of(try text.to_int()) }

fn range_in(text: Str, limit: Int) -> (Int, Int)? {
  (first, last) = text.cut('-')
  (try turns_in(first, limit), try turns_in(try last, limit))
}

fn turns_in(text: Str, limit: Int) -> Int? {
  turns = try text.to_int()
  if min_turns <= turns <= limit { turns } else { none }
}
