// A booklet of mazes that get harder. Its pages take only a Booklet, so they can't show one that
// breaks these rules.
import parallel
import random { Rng }
import ./designer
import ./flip { Flip, have_same_walls, walls_differ }
import ./puzzle { Puzzle }
import ./recipe { Plan, Recipe, short_seed_count }

// One of the mazes, and the recipe that makes it alone.
pub data Entry { recipe: Recipe, puzzle: Puzzle }

pub type Booklet { pub readonly plan: Plan, pub readonly entries: List<Entry> }
  claim @entries.size == @plan.count
  claim every at, entry in @entries { fits(@plan, at, entry) }
  claim every at in 1..@entries.size {
    @entries[at - 1].puzzle.key.size < @entries[at].puzzle.key.size
  }
  claim every at, entry in @entries { is_unlike(entry, @entries[..at]) }

// Whether a maze is the one that its recipe makes, with the rotation and the length that the plan
// gives to this place.
spec fn fits(plan: Plan, at: Int, entry: Entry) -> Bool {
  entry.puzzle == designer.design(entry.recipe)
    and entry.recipe.rotation == plan.rotation
    and entry.puzzle.key.size == plan.first + (plan.last - plan.first) * at / (plan.count - 1)
}

// Whether a maze's walls differ from each of the others', even mirrored or upside down.
spec fn is_unlike(entry: Entry, others: [Entry]) -> Bool {
  every other in others {
    every flip: Flip { walls_differ(other.puzzle.maze, entry.puzzle.maze, flip) }
  }
}

pub fn design(plan: Plan) -> Booklet {
  claim result.plan == plan

  // Printed covers rely on the order in which seeds are picked. So if there are twins, all of the
  // mazes are picked again, and only then is each repeat replaced.
  var rng = random.new(plan.seed)
  loop {
    var entries = pick_entries(plan, edit rng)
    if has_twins(entries) { continue }

    replace_repeats(plan, edit entries, edit rng)
    return Booklet { plan, entries }
  }
}

fn pick_entries(plan: Plan, edit rng: Rng) -> List<Entry> {
  seeds = List.filled_by(plan.count, _ => pick_seed(edit rng))
  parallel.filled_by(plan.count, at => entry_for(plan, at, seeds[at]))
}

fn pick_seed(edit rng: Rng) -> u64 { u64(rng.below(short_seed_count)) }

// `at` counts the mazes from 0.
fn entry_for(plan: Plan, at: Int, seed: u64) -> Entry {
  turns = plan.first + (plan.last - plan.first) * at / (plan.count - 1)
  Plan { width, height, rotation, .. } = plan
  recipe = Recipe { width, height, length: :turns(turns), seed, rotation }
  Entry { recipe, puzzle: designer.design(recipe) }
}

fn replace_repeats(plan: Plan, edit entries: List<Entry>, edit rng: Rng) {
  claim entries.size == (old entries).size
  claim every at, entry in entries { entry == (old entries)[at] or fits(plan, at, entry) }
  claim every at, entry in entries { is_unlike(entry, entries[..at]) }

  for at in 0..entries.size {
    if repeats_any(entries[at], entries[..at]) {
      entries[at] = replacement(plan, at, entries, edit rng)
    }
  }
}

// It's unlike the later mazes too, or one of those would lose its place.
fn replacement(plan: Plan, at: Int, entries: [Entry], edit rng: Rng) -> Entry {
  claim fits(plan, at, result) and is_unlike(result, entries)

  loop {
    entry = entry_for(plan, at, pick_seed(edit rng))
    if not repeats_any(entry, entries) { return entry }
  }
}

// Twins have the same walls as they lie. Now and then, two small mazes differ only in their coins
// or their exits.
fn has_twins(entries: [Entry]) -> Bool {
  for at, entry in entries {
    if shares_walls(entry, entries[..at], [:as_it_lies]) { return true }
  }

  false
}

// A repeat has another maze's walls, whether as they lie, mirrored or upside down.
fn repeats_any(entry: Entry, others: [Entry]) -> Bool {
  claim result or is_unlike(entry, others)

  shares_walls(entry, others, Flip.all)
}

fn shares_walls(entry: Entry, others: [Entry], flips: [Flip]) -> Bool {
  others.any(
    other => flips.any(flip => have_same_walls(other.puzzle.maze, entry.puzzle.maze, flip))
  )
}
