// Works out what the options ask for, or why it can't be made.
import ./designer { Length, Level, Recipe, max_turns, min_turns }
import ./maze { Side }

// `turns` is as it was typed, so that any mistake in it can be answered with what's allowed.
pub data Wishes { width: Side, height: Side, level: Level?, turns: Text?, seed: u64 }

pub type Refusal = level_with_lengths | bad_turns(limit: Int)

pub fn Refusal.message(self) -> LogLine {
  match self {
    :level_with_lengths => "--level can't be given with --turns: choose a level or a length"
    :bad_turns(limit) => "--turns must be one number from {min_turns} to {limit} at this size"
  }
}

pub fn read(wishes: Wishes) -> Recipe {
  if wishes.level is not none and wishes.turns is not none { fail Refusal.level_with_lengths }

  Recipe {
    width: wishes.width,
    height: wishes.height,
    length: length_for(wishes),
    seed: wishes.seed,
  }
}

fn length_for(wishes: Wishes) -> Length {
  text = wishes.turns else return :level(wishes.level else :medium)
  limit = max_turns(wishes.width, wishes.height)
  :turns(turns_in(text, limit) else fail Refusal.bad_turns(limit))
}

fn turns_in(text: Str, limit: Int) -> Int? {
  turns = try text.to_int()
  if min_turns <= turns <= limit { turns } else { none }
}
