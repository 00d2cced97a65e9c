// The page that readers play on: the maze, and the rules in words.
import markup
import ./board { center_of, square_size }
import ./chase { Position, slime_step }
import ./footer
import ./maze { Direction, Edge, Habit, Maze, Square }
import ./paper { Frame, margin, paragraph }
import ./puzzle { Puzzle }
import ./recipe { Recipe }

// Below the subtitle comes the maze's room, and then the rules, which run down to the footer. A
// warning takes the top of that room, and leaves the rest to the maze.
const maze_room = Frame {
  x: margin,
  y: paper.subtitle_y + 27,
  width: paper.inner_width,
  height: 1800,
}

const warning_y = maze_room.y + 37
const warning_height = 60

const below_warning = Frame {
  ..maze_room,
  y: maze_room.y + warning_height,
  height: maze_room.height - warning_height,
}

const rules_y = maze_room.y + maze_room.height + 45

pub const title = "Outwit the Slime"

// Someone who knows the game won't read the rules again, so an unusual habit gets this line too.
const warning = "Watch out: this slime goes up or down first!"

const your_turn = """
  Step one square left, right, up or down, or pause where you are. Nobody can cross a wall.
  You lose if you ever share a square with the slime. You win as soon as you step out through the gap.
  """

const slimes_turn = "After each step or pause of yours, it takes two steps. For each of them, it follows the first rule that fits."

// `chase.follows_habit` says the same in code, and tabletop.tests plays by these words, so change
// the three together. `walls` are those beside the slime in the rule's picture.
data Rule { name: Text, words: Text, walls: List<Direction> }

const sideways_words =
  "If a step left or right\nbrings it nearer your\ncolumn, and no wall is\nin the way, it takes it."

const up_or_down_words =
  "If a step up or down\nbrings it nearer your\nrow, and no wall is\nin the way, it takes it."

const stuck = Rule {
  name: "Stuck",
  words: "Otherwise it stays put.\nIt never steps away\nfrom you, even to get\naround a wall.",
  walls: [:right, :down],
}

fn habit_rules(habit: Habit) -> List<Rule> {
  match habit {
    :sideways_first => [
      Rule { name: "Sideways first", words: sideways_words, walls: [] },
      Rule { name: "Up or down", words: up_or_down_words, walls: [:right] },
      stuck,
    ]
    :up_or_down_first => [
      Rule { name: "Up or down first", words: up_or_down_words, walls: [] },
      Rule { name: "Sideways", words: sideways_words, walls: [:down] },
      stuck,
    ]
  }
}

pub fn draw(puzzle: Puzzle, recipe: Recipe) -> Text { paper.file(title, [sheet(puzzle, recipe)]) }

pub fn sheet(puzzle: Puzzle, recipe: Recipe) -> Html {
  subtitle = "Put one coin on the smiling face, which is you, and one on the slime. Can you get out in {puzzle.key.size} turns?"
  paper.sheet(title, subtitle, body(puzzle), footer.for_maze(recipe))
}

fn body(puzzle: Puzzle) -> Html {
  habit = puzzle.maze.slime_habit
  match habit {
    :sideways_first => "{maze_picture(puzzle, maze_room)}{rules(habit)}"
    :up_or_down_first => "{warning_line()}{maze_picture(puzzle, below_warning)}{rules(habit)}"
  }
}

fn warning_line() -> Html {
  "<text class=\"heading centered for-slime\" x=\"{paper.center}\" y=\"{warning_y}\">{warning}</text>\n"
}

fn maze_picture(puzzle: Puzzle, frame: Frame) -> Html {
  drawing: Html =
    "{board.draw(puzzle.maze)}{board.exit_arrow(puzzle.maze.exit)}{board.coins(puzzle.start)}"
  paper.fit(drawing, board.bounds(puzzle.maze), frame)
}

fn rules(habit: Habit) -> Html {
  var cards: Html = ""
  for at, rule in habit_rules(habit) {
    cards.add(card(at + 1, rule, habit, margin + 625 * at, rules_y + 265))
  }

  """
    <text class="heading for-reader" x="{margin}" y="{rules_y}">Your turn</text>
    {paragraph(margin, rules_y + 50, your_turn)}
    <text class="heading for-slime" x="{margin}" y="{rules_y + 175}">The slime’s habit</text>
    {paragraph(margin, rules_y + 225, slimes_turn)}
    {cards}
    """
}

fn card(number: Int, rule: Rule, habit: Habit, x: Int, y: Int) -> Html {
  corner = Frame { x: -6, y: -6, width: 2 * square_size + 12, height: 2 * square_size + 12 }
  """
    {paper.fit(example(rule, habit), corner, Frame { x, y, width: 210, height: 220 })}
    <text x="{x + 228}" y="{y + 30}" font-weight="bold">{number}. {rule.name}</text>
    {paragraph(x + 228, y + 76, rule.words)}
    """
}

// Draws four squares of a maze, with the step that the slime really takes there.
fn example(rule: Rule, habit: Habit) -> Html {
  slime = Square { column: 0, row: 0 }
  reader = Square { column: 1, row: 1 }
  var maze = Maze(4, 4, habit), drawing: Html = ""
  for row in 0..2 {
    for column in 0..2 { drawing.add(board.floor(Square { column, row })) }
  }

  for side in rule.walls {
    maze.set_wall(Edge { square: slime, side }, true)
    drawing.add(board.wall(Edge { square: slime, side }))
  }

  next = slime_step(maze, slime, reader)
  if Direction.all.first_where(side => maze.neighbor(slime, side) == next) is some(side) {
    arrow = board.arrow(center_of(slime).moved(side, 48), side, 60)
    drawing.add("<g class='for-slime'>{arrow}</g>")
  }

  "{drawing}{board.coins(Position { reader, slime })}"
}
