// Designs a maze by simulated annealing: it makes a small edit, solves the maze again, and keeps
// the edit unless the maze got much duller. Scores are integers, so a seed gives the same maze
// anywhere.
import random { Rng }
import ./chase { Position }
import ./maze { Direction, Edge, Maze, Side, Square }
import ./puzzle { Puzzle, is_rotation_of }
import ./replay { Turn, replay }
import ./rotation { Rotation }
import ./search { quickest_escape }

pub table Level | turns_per_square: Int {
  easy          | 1
  medium        | 2
  hard          | 4
}

pub const min_turns = 8

// The longest escape that can be asked for. The designer may never find a longer one.
pub fn max_turns(width: Side, height: Side) -> Int { min(5 * width * height / 4, 99) }

// A seed that the program picks is short enough to type back in from a printed page.
pub const short_seed_count = 1_000_000_000

// A level is only an aim, but a number of turns has to be met exactly.
pub type Length = level(Level) | turns(Int)

// All that decides which maze is made, and which way round. The size is before it's rotated.
pub data Recipe {
  width: Side,
  height: Side,
  length: Length,
  seed: u64,
  rotation: Rotation = :upright,
} where if length is :turns(turns) { min_turns <= turns <= max_turns(width, height) }

// How long the designer would like the key to be.
pub fn Recipe.wanted_turns(self) -> Int {
  match @length {
    :level(level) => (@width + @height) * level.turns_per_square
    :turns(turns) => turns
  }
}

fn Recipe.allows(self, puzzle: Puzzle) -> Bool {
  @length is :level(_) or puzzle.key.size == @wanted_turns()
}

// Returns the command that makes this maze.
pub fn Recipe.command(self) -> Text {
  length = match @length {
    :level(level) => "--level {level.name}"
    :turns(turns) => "--turns {turns}"
  }

  "slime --seed {@seed} --width {@width} --height {@height} {length}{@rotation.option()}"
}

// A maze in the making. It has an escape, but may not need a lure yet.
type Draft { maze: Maze, start: Position, score: Int }
  claim @start.is_playable(@maze)

const edits_per_attempt = 20_000

// The most that an edit may lower the score at first. This falls to nothing during an attempt.
const first_tolerance = 60

pub fn design(recipe: Recipe) -> Puzzle {
  claim if recipe.length is :turns(turns) { result.key.size == turns }

  // All four ways round come from one puzzle, so a rotation has no say in which maze is made.
  claim is_rotation_of(result, design_upright(recipe.upright()), recipe.rotation)

  design_upright(recipe.upright()).rotated(recipe.rotation)
}

fn Recipe.upright(self) -> Recipe { Recipe { ..self, rotation: :upright } }

fn design_upright(recipe: Recipe) -> Puzzle {
  var rng = random.new(recipe.seed)
  loop {
    if anneal(recipe, edit rng) is some(puzzle) { return puzzle }
  }
}

// Returns the best puzzle that this attempt came across, if there was one.
fn anneal(recipe: Recipe, edit rng: Rng) -> Puzzle? {
  claim if result is some(found) { recipe.allows(found) }

  var draft = first_draft(recipe, edit rng)
  var best: Puzzle? = none, best_score = Int.min_value()
  for edits_left in reverse 0..edits_per_attempt {
    var maze = copy draft.maze, start = copy draft.start
    edit_at_random(edit maze, edit start, edit rng)
    edited = appraise(maze, start, recipe) else continue
    tolerance = first_tolerance * edits_left / edits_per_attempt
    if edited.score < draft.score - rng.between(0, tolerance) { continue }

    draft = edited
    if draft.score > best_score {
      found = Puzzle(draft.maze, draft.start) catch puzzle.Rejection(_) { continue }
      if not recipe.allows(found) { continue }

      best = found
      best_score = draft.score
    }
  }

  best
}

// Returns an empty room, with the coins placed so that the reader can get out.
fn first_draft(recipe: Recipe, edit rng: Rng) -> Draft {
  var maze = Maze(recipe.width, recipe.height)
  maze.move_exit(random_outer_edge(maze, edit rng))
  loop {
    start = Position { reader: random_square(maze, edit rng), slime: random_square(maze, edit rng) }
    if appraise(maze, start, recipe) is some(draft) { return draft }
  }
}

fn edit_at_random(edit maze: Maze, edit start: Position, edit rng: Rng) {
  match rng.below(20) {
    0 => start.reader = random_square(maze, edit rng)
    1 => start.slime = random_square(maze, edit rng)
    2 => maze.move_exit(random_outer_edge(maze, edit rng))
    3..=11 => toggle_wall(edit maze, edit rng)
    else => for _ in 0..2 { toggle_wall(edit maze, edit rng) }
  }
}

fn toggle_wall(edit maze: Maze, edit rng: Rng) {
  var edge = random_edge(maze, edit rng)
  while maze.is_outer(edge) { edge = random_edge(maze, edit rng) }
  maze.set_wall(edge, not maze.has_wall(edge.square, edge.side))
}

fn random_square(maze: Maze, edit rng: Rng) -> Square {
  Square { column: rng.below(maze.width), row: rng.below(maze.height) }
}

fn random_edge(maze: Maze, edit rng: Rng) -> Edge {
  Edge { square: random_square(maze, edit rng), side: Direction.all[rng.below(4)] }
}

fn random_outer_edge(maze: Maze, edit rng: Rng) -> Edge {
  var edge = random_edge(maze, edit rng)
  while not maze.is_outer(edge) { edge = random_edge(maze, edit rng) }
  edge
}

// Scores how much fun a maze would be, or returns none if it can't be played. The weights were
// chosen by looking at the mazes that they give. Printed pages rely on them now, as on the edits
// above: with other weights, a footer's seed would give another maze, and the wrong key.
fn appraise(maze: Maze, start: Position, recipe: Recipe) -> Draft? {
  if not start.is_playable(maze) or not maze.is_connected() { return none }
  escape = try quickest_escape(:real, maze, start)
  walk = try quickest_escape(:without_slime, maze, start)
  turns = replay(maze, start, escape.moves)
  wanted = recipe.wanted_turns()

  length = -20 * (escape.moves.size - wanted).abs()
  detour = 10 * min(escape.moves.size - walk.moves.size, wanted / 2)
  lures = 60 * min(pockets_used(maze, turns), 1 + wanted / 12)
  pursuit = 6 * min(turns.count(turn => turn.before.slime != turn.after.slime), wanted / 2)
  false_trails = 8 * min(escape.positions_seen, 10 * wanted).isqrt()

  // With too few walls the pockets are obvious, and with too many the maze is all corridors.
  density = -4 * (maze.inner_wall_count() - maze.width * maze.height / 2).abs()
  Draft { maze, start, score: length + detour + lures + pursuit + false_trails + density }
}

// Counts the pockets that the slime is lured into. One that it starts in takes no luring.
fn pockets_used(maze: Maze, turns: [Turn]) -> Int {
  var pockets = Set<Square>()
  for turn in turns {
    if turn.traps_slime(maze) and turn.after.slime != turns[0].before.slime {
      pockets.add(turn.after.slime)
    }
  }

  pockets.size
}
