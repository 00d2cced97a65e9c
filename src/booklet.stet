// A booklet of mazes that get harder. Its pages take only a Booklet, so they can't show one that
// breaks these rules.
import parallel
import random { Rng }
import ./designer { Recipe, max_turns, min_turns, short_seed_count }
import ./maze { Flip, Side, walls_differ }
import ./puzzle { Puzzle }
import ./rotation { Rotation }

pub const min_count = 2
pub const max_count = 20
pub type Count = Int where min_count <= it <= max_count

// All that decides which booklet is made. `first` and `last` are those mazes' turns.
pub data Plan {
  width: Side,
  height: Side,
  count: Count,
  first: Int,
  last: Int,
  seed: u64,
  rotation: Rotation = :upright,
} where min_turns <= first <= last <= max_turns(width, height), last - first >= count - 1

// One of the mazes, and the recipe that makes it alone.
pub data Entry { recipe: Recipe, puzzle: Puzzle }

pub type Booklet { pub readonly plan: Plan, pub readonly entries: List<Entry> }
  claim @entries.size == @plan.count
  claim every entry in @entries { entry.recipe.rotation == @plan.rotation }
  claim every entry in @entries { entry.puzzle == designer.design(entry.recipe) }
  claim every at, entry in @entries {
    entry.puzzle.key.size == @plan.first + (@plan.last - @plan.first) * at / (@plan.count - 1)
  }
  claim every at in 1..@entries.size {
    @entries[at - 1].puzzle.key.size < @entries[at].puzzle.key.size
  }
  claim every at, entry in @entries {
    every earlier in @entries[..at] {
      every flip: Flip { walls_differ(earlier.puzzle.maze, entry.puzzle.maze, flip) }
    }
  }

// Returns the command that makes this booklet.
pub fn Plan.command(self) -> Text {
  lengths = "--count {@count} --turns {@first}-{@last}"
  "slime --seed {@seed} --width {@width} --height {@height} {lengths}{@rotation.option()}"
}

pub fn design(plan: Plan) -> Booklet {
  claim result.plan == plan

  var rng = random.new(plan.seed)
  loop {
    entries = draw_entries(plan, edit rng)

    // Now and then, two small mazes differ only in their coins or their exits.
    if not repeats_walls(entries) { return Booklet { plan, entries } }
  }
}

// Printed covers rely on how this picks the mazes' seeds.
fn draw_entries(plan: Plan, edit rng: Rng) -> List<Entry> {
  seeds = List.filled_by(plan.count, _ => u64(rng.below(short_seed_count)))
  parallel.filled_by(plan.count, at => entry_for(plan, at, seeds[at]))
}

// `at` counts the mazes from 0.
fn entry_for(plan: Plan, at: Int, seed: u64) -> Entry {
  turns = plan.first + (plan.last - plan.first) * at / (plan.count - 1)
  Plan { width, height, rotation, .. } = plan
  recipe = Recipe { width, height, length: :turns(turns), seed, rotation }
  Entry { recipe, puzzle: designer.design(recipe) }
}

fn repeats_walls(entries: [Entry]) -> Bool {
  for at, entry in entries {
    if entries[..at].any(earlier => earlier.puzzle.maze.has_same_walls(entry.puzzle.maze)) {
      return true
    }
  }

  false
}
