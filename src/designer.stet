// Designs a maze by simulated annealing: it makes a small edit, solves the maze again, and keeps
// the edit unless the maze got much duller. Scores are integers, so a seed gives the same maze
// anywhere.
import random { Rng }
import ./chase { Position }
import ./maze { Direction, Edge, Maze, Square }
import ./puzzle { Puzzle, is_rotation_of }
import ./recipe { Recipe }
import ./replay { Turn, replay }
import ./search { quickest_escape }

// A maze in the making. It has an escape, but may not need a lure yet.
type Draft { maze: Maze, start: Position, score: Int }
  claim @start.is_playable(@maze)

const edits_per_attempt = 20_000

// The most that an edit may lower the score at first. This falls to nothing during an attempt.
const first_tolerance = 60

pub fn design(recipe: Recipe) -> Puzzle {
  claim if recipe.length is :turns(turns) { result.key.size == turns }

  // All four ways round come from one puzzle, so a rotation has no say in which maze is made.
  claim is_rotation_of(result, design_upright(recipe.upright()), recipe.rotation)

  design_upright(recipe.upright()).rotated(recipe.rotation)
}

fn design_upright(recipe: Recipe) -> Puzzle {
  var rng = random.new(recipe.seed)
  loop {
    if anneal(recipe, edit rng) is some(puzzle) { return puzzle }
  }
}

// Returns the best puzzle that this attempt came across, if there was one.
fn anneal(recipe: Recipe, edit rng: Rng) -> Puzzle? {
  claim if result is some(found) { has_allowed_length(found, recipe) }

  var draft = first_draft(recipe, edit rng)
  var best: Puzzle? = none, best_score = Int.min_value()
  for edits_left in reverse 0..edits_per_attempt {
    var maze = copy draft.maze, start = copy draft.start
    edit_at_random(edit maze, edit start, edit rng)
    edited = appraise(maze, start, recipe) else continue
    tolerance = first_tolerance * edits_left / edits_per_attempt
    if edited.score < draft.score - rng.between(0, tolerance) { continue }

    draft = edited
    if draft.score > best_score {
      found = Puzzle(draft.maze, draft.start) catch puzzle.Rejection(_) { continue }
      if not has_allowed_length(found, recipe) { continue }

      best = found
      best_score = draft.score
    }
  }

  best
}

fn has_allowed_length(puzzle: Puzzle, recipe: Recipe) -> Bool {
  recipe.length is :level(_) or puzzle.key.size == recipe.wanted_turns()
}

// Returns an empty room, with the coins placed so that the reader can get out.
fn first_draft(recipe: Recipe, edit rng: Rng) -> Draft {
  var maze = Maze(recipe.width, recipe.height)
  maze.move_exit(random_outer_edge(maze, edit rng))
  loop {
    start = Position { reader: random_square(maze, edit rng), slime: random_square(maze, edit rng) }
    if appraise(maze, start, recipe) is some(draft) { return draft }
  }
}

fn edit_at_random(edit maze: Maze, edit start: Position, edit rng: Rng) {
  match rng.below(20) {
    0 => start.reader = random_square(maze, edit rng)
    1 => start.slime = random_square(maze, edit rng)
    2 => maze.move_exit(random_outer_edge(maze, edit rng))
    3..=11 => toggle_wall(edit maze, edit rng)
    else => for _ in 0..2 { toggle_wall(edit maze, edit rng) }
  }
}

fn toggle_wall(edit maze: Maze, edit rng: Rng) {
  var edge = random_edge(maze, edit rng)
  while maze.is_outer(edge) { edge = random_edge(maze, edit rng) }
  maze.set_wall(edge, not maze.has_wall(edge.square, edge.side))
}

fn random_square(maze: Maze, edit rng: Rng) -> Square {
  Square { column: rng.below(maze.width), row: rng.below(maze.height) }
}

fn random_edge(maze: Maze, edit rng: Rng) -> Edge {
  Edge { square: random_square(maze, edit rng), side: Direction.all[rng.below(4)] }
}

fn random_outer_edge(maze: Maze, edit rng: Rng) -> Edge {
  var edge = random_edge(maze, edit rng)
  while not maze.is_outer(edge) { edge = random_edge(maze, edit rng) }
  edge
}

// Scores how much fun a maze would be, or returns none if it can't be played. The weights were
// chosen by looking at the mazes that they give. Printed pages rely on them now, as on the edits
// above: with other weights, a footer's seed would give another maze, and the wrong key.
fn appraise(maze: Maze, start: Position, recipe: Recipe) -> Draft? {
  if not start.is_playable(maze) or not maze.is_connected() { return none }
  escape = try quickest_escape(:real, maze, start)
  walk = try quickest_escape(:without_slime, maze, start)
  turns = replay(maze, start, escape.moves)
  wanted = recipe.wanted_turns()

  length = -20 * (escape.moves.size - wanted).abs()
  detour = 10 * min(escape.moves.size - walk.moves.size, wanted / 2)
  lures = 60 * min(pockets_used(maze, turns), 1 + wanted / 12)
  pursuit = 6 * min(turns.count(turn => turn.before.slime != turn.after.slime), wanted / 2)
  false_trails = 8 * min(escape.positions_seen, 10 * wanted).isqrt()

  // With too few walls the pockets are obvious, and with too many the maze is all corridors.
  density = -4 * (maze.inner_wall_count() - maze.width * maze.height / 2).abs()
  Draft { maze, start, score: length + detour + lures + pursuit + false_trails + density }
}

// Counts the pockets that the slime is lured into. One that it starts in takes no luring.
fn pockets_used(maze: Maze, turns: [Turn]) -> Int {
  var pockets = Set<Square>()
  for turn in turns {
    if turn.traps_slime(maze) and turn.after.slime != turns[0].before.slime {
      pockets.add(turn.after.slime)
    }
  }

  pockets.size
}
