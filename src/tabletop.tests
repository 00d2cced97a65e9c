// A model of someone who plays on the printed page. It knows only the rules' words and what
// maze_reader.tests sees there, and calls none of the program's code. A spot is the middle of a
// square, which is 100 units wide.

pub type Spot = (Int, Int)

pub data Table {
  size: (Int, Int),
  wall_middles: Set<Spot>,
  you: Spot,
  slime: Spot,
  is_up_or_down_first: Bool = false,  // This comes from its sheet's rules, or a key's reminder.
}

// The state of a game that's still going on.
data Coins { you: Spot, slime: Spot, has_slime_moved: Bool = false }

// The rules that this model plays by, word for word. `go`, `chase` and `can_win` are written from
// them, so if the page's words change, read those three again before changing these to match.
pub fn rules(is_up_or_down_first: Bool) -> Text {
  sideways =
    "If a step left or right brings it nearer your column, and no wall is in the way, it takes it."
  up_or_down =
    "If a step up or down brings it nearer your row, and no wall is in the way, it takes it."
  first_two = if is_up_or_down_first {
    "1. Up or down first {up_or_down} 2. Sideways {sideways}"
  } else {
    "1. Sideways first {sideways} 2. Up or down {up_or_down}"
  }

  [
    "Your turn",
    "Step one square left, right, up or down, or pause where you are. Nobody can cross a wall.",
    "You lose if you ever share a square with the slime.",
    "You win as soon as you step out through the gap.",
    "The slime’s habit",
    "After each step or pause of yours, it takes two steps.",
    "For each of them, it follows the first rule that fits.",
    first_two,
    "3. Stuck",
    "Otherwise it stays put. It never steps away from you, even to get around a wall.",
  ].join(" ")
}

// What a page and a key's sheet have to say if their slime doesn't go sideways first.
pub const warning = "Watch out: this slime goes up or down first!"
pub const reminder = "The slime goes up or down first."

pub const moves = [("left", -1, 0), ("right", 1, 0), ("up", 0, -1), ("down", 0, 1), ("pause", 0, 0)]

// Draws the maze as text, in the form that src/sketch.tests reads.
pub fn Table.sketch(self) -> Text {
  var lines = List<Text>()
  for y in 0..=@size.1 by 50 {
    var line = ""
    for x in 0..=@size.0 by 50 { line.add(@mark((x, y))) }
    lines.push(line.trim_end())
  }

  lines.join("\n")
}

fn Table.mark(self, place: (Int, Int)) -> Text {
  is_wall = @wall_middles.has(place)
  match (place.0 % 100, place.1 % 100) {
    (0, 0) => "+"
    (0, _) => if is_wall { "|" } else { " " }
    (_, 0) => if is_wall { "---" } else { "   " }
    else => if place == @you { " R " } else if place == @slime { " S " } else { "   " }
  }
}

// Turns the whole sheet clockwise, and describes it as it then lies.
pub fn Table.turned(self, degrees: Int) -> Table {
  if degrees == 0 { return self }
  Table {
    size: (@size.1, @size.0),
    wall_middles: Set.of(@wall_middles.keys().map(middle => @after_quarter_turn(middle))),
    you: @after_quarter_turn(@you),
    slime: @after_quarter_turn(@slime),
    is_up_or_down_first: not @is_up_or_down_first,
  }.turned(degrees - 90)
}

// What was at the top is now on the right, and what was on the left is now at the top.
fn Table.after_quarter_turn(self, spot: Spot) -> Spot { (@size.1 - spot.1, spot.0) }

// Whether the inner walls match, as the sheets lie or once one is mirrored or turned upside down.
pub fn Table.looks_like(self, other: Table) -> Bool {
  [self, @turned(180)].any(maze => {
    walls = maze.inner_walls()
    mirrored = Set.of(walls.keys().map(middle => (@size.0 - middle.0, middle.1)))
    other.inner_walls() == walls or other.inner_walls() == mirrored
  })
}

fn Table.inner_walls(self) -> Set<Spot> {
  Set.of(@wall_middles.keys().filter(middle => not @is_outside(middle)))
}

// Returns none if a wall is in the way.
pub fn Table.go(self, from: Spot, dx: Int, dy: Int) -> Spot? {
  if @wall_middles.has((from.0 + 50 * dx, from.1 + 50 * dy)) { return none }
  (from.0 + 100 * dx, from.1 + 100 * dy)
}

pub fn Table.is_outside(self, spot: Spot) -> Bool {
  not (0 < spot.0 < @size.0 and 0 < spot.1 < @size.1)
}

pub fn Table.is_pocket(self, spot: Spot) -> Bool {
  moves.count(((_, dx, dy)) => @go(spot, dx, dy) is none) == 3
}

// Whether every square can be walked to from yours.
pub fn Table.is_connected(self) -> Bool {
  var reached = Set.of([@you])
  squares = @size.0 * @size.1 / 10_000
  for _ in 0..squares {
    for spot in reached.keys() {
      for (_, dx, dy) in moves {
        if @go(spot, dx, dy) is some(to) and not @is_outside(to) { reached.add(to) }
      }
    }
  }

  reached.size == squares
}

pub fn Table.chase(self, slime: Spot, you: Spot) -> Spot {
  for is_up_or_down in [@is_up_or_down_first, not @is_up_or_down_first] {
    for (_, dx, dy) in moves {
      to = @go(slime, dx, dy) else continue
      is_nearer_column = (to.0 - you.0).abs() < (slime.0 - you.0).abs()
      is_nearer_row = (to.1 - you.1).abs() < (slime.1 - you.1).abs()
      if (if is_up_or_down { is_nearer_row } else { is_nearer_column }) { return to }
    }
  }

  slime
}

// Plays every game at once, and returns whether one of them is won within this many turns.
pub fn Table.can_win(self, turns: Int, has_slime: Bool = true, may_lure: Bool = true) -> Bool {
  var games = Set.of([Coins { you: @you, slime: @slime }])
  for _ in 0..turns {
    var next_games = copy games
    for game in games {
      for (_, dx, dy) in moves {
        you = @go(game.you, dx, dy) else continue
        if @is_outside(you) { return true }
        if not has_slime {
          next_games.add(Coins { ..game, you })
          continue
        }

        midway = @chase(game.slime, you)
        slime = @chase(midway, you)
        if [game.slime, midway, slime].has(you) { continue }
        is_lured = game.has_slime_moved and slime == game.slime and @is_pocket(slime)
        if may_lure or not is_lured {
          has_slime_moved = game.has_slime_moved or slime != game.slime
          next_games.add(Coins { you, slime, has_slime_moved })
        }
      }
    }

    if next_games.size == games.size { break }
    games = next_games
  }

  false
}
