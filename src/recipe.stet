// Says what to make, within the limits: a Recipe for one maze, or a Plan for a booklet.
import ./maze { Side }
import ./rotation { Rotation }

// A level aims for an escape of width + height turns, times its multiplier.
pub table Level | multiplier: Int {
  easy          | 1
  medium        | 2
  hard          | 4
}

pub const min_turns = 8

// The longest escape that can be asked for. The designer may never find a longer one.
pub fn max_turns(width: Side, height: Side) -> Int { min(5 * width * height / 4, 99) }

// A seed that the program picks is short enough to type back in from a printed page.
pub const short_seed_count = 1_000_000_000

// A level is only an aim, but a number of turns has to be met exactly.
pub type Length = level(Level) | turns(Int)

// All that decides which maze is made, and which way round. The size is before it's rotated.
pub data Recipe {
  width: Side,
  height: Side,
  length: Length,
  seed: u64,
  rotation: Rotation = :upright,
} where if length is :turns(turns) { min_turns <= turns <= max_turns(width, height) }

// How long the designer would like the key to be.
pub fn Recipe.wanted_turns(self) -> Int {
  match @length {
    :level(level) => (@width + @height) * level.multiplier
    :turns(turns) => turns
  }
}

pub fn Recipe.upright(self) -> Recipe { Recipe { ..self, rotation: :upright } }

pub const min_count = 2
pub const max_count = 20
pub type Count = Int where min_count <= it <= max_count

// All that decides which booklet is made. `first` and `last` are those mazes' turns.
pub data Plan {
  width: Side,
  height: Side,
  count: Count,
  first: Int,
  last: Int,
  seed: u64,
  rotation: Rotation = :upright,
} where min_turns <= first <= last <= max_turns(width, height), last - first >= count - 1
