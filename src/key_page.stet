// The key: a panel for each stage of the escape, with a map and a line for each turn.
import markup
import ./board
import ./footer
import ./maze { Maze }
import ./paper { Frame, margin }
import ./puzzle { Puzzle }
import ./recipe { Recipe }
import ./replay { Turn, replay }
import ./stage_map { name_of }
import ./stages

const lines_width = 600
const panel_gap = 40
const line_height = 39
const panels_frame = Frame { x: margin, y: 350, width: paper.inner_width, height: 2290 }

// The most room that a map may take. Its panel is just as wide.
data MapRoom { width: Int, height: Int }

// For a key whose panels are scaled to fill one sheet.
const compact = MapRoom { width: lines_width, height: 800 }

// For a key that would then be too small to read. Its panels aren't scaled, and go two by two on
// each sheet. This height just fits two rows with the most lines, and gives the largest maze's
// numbers 6.1 points.
const roomy = MapRoom { width: (panels_frame.width - panel_gap) / 2, height: 778 }

// The sizes that style.html gives to the lines of turns, and to the smallest type on a map.
const line_type = 30.0
const map_type = 31.0

const min_line_points = 8.0
const min_map_points = 6.0

const title = "Outwit the Slime: the key"
const legend = "Numbers show where each coin ends a turn. The slime’s route is dashed, and a pocket that traps it is green."
const reminder = "The slime goes up or down first."

data Panel { drawing: Html, width: Int, height: Int }

pub fn draw(puzzle: Puzzle, recipe: Recipe) -> Text { paper.file(title, sheets(puzzle, recipe)) }

pub fn sheets(puzzle: Puzzle, recipe: Recipe) -> List<Html> {
  draw_stages(puzzle.maze, stages.divide(replay(puzzle.maze, puzzle.start, puzzle.key)), recipe)
}

fn draw_stages(maze: Maze, all_stages: [List<Turn>], recipe: Recipe) -> List<Html> {
  heading: Html = "<text class='centered' x='{paper.center}' y='304'>{legend}</text>\n"
  bodies = arrange(maze, all_stages).map(maps => Html.join([heading, with_reminder(maze, maps)]))
  turn_count = all_stages.sum(stage => stage.size) + 1  // The last is the step through the gap.
  subtitle = "The quickest escape takes {turn_count} turns. Read the maps from left to right."
  paper.numbered(bodies.map(body => paper.sheet(title, subtitle, body, footer.for_maze(recipe))))
}

// The maps move down into the space above the footer, so they keep their size and their sheets.
fn with_reminder(maze: Maze, maps: Html) -> Html {
  if maze.slime_habit is :sideways_first { return maps }
  """
    <text class='centered for-slime' x='{paper.center}' y='350' font-weight='bold'>{reminder}</text>
    <g transform='translate(0 30)'>
    {maps}</g>
    """
}

// Returns the panels of each sheet, drawn in place.
fn arrange(maze: Maze, all_stages: [List<Turn>]) -> List<Html> {
  whole = largest_grid(panels_for(maze, all_stages, compact))
  if is_readable(maze, compact, whole.scale()) {
    return [paper.fit(whole.drawing, whole.bounds, panels_frame)]
  }

  unscaled = Frame { ..panels_frame, x: 0, y: 0 }
  panels = panels_for(maze, all_stages, roomy)
  panels.chunks(4).map(four => paper.fit(grid(four, 2).drawing, unscaled, panels_frame))
}

// Whether all of a panel's type is large enough on paper, once the panel is scaled by this much.
fn is_readable(maze: Maze, room: MapRoom, scale: F64) -> Bool {
  map_scale = paper.scale_to_fit(board.bounds(maze), map_frame(maze, room))
  paper.points(line_type * scale) >= min_line_points
    and paper.points(map_type * map_scale * scale) >= min_map_points
}

fn panels_for(maze: Maze, all_stages: [List<Turn>], room: MapRoom) -> List<Panel> {
  var panels = List<Panel>(), first = 1
  for at, stage in all_stages {
    panels.push(panel(maze, stage, first, at == all_stages.size - 1, room))
    first += stage.size
  }

  panels
}

// `first` is the number of the stage's first turn. The last panel also has the step through the
// gap.
fn panel(maze: Maze, stage: [Turn], first: Int, is_last: Bool, room: MapRoom) -> Panel {
  frame = map_frame(maze, room)
  var drawing = paper.fit(stage_map.draw(maze, stage, first, is_last), board.bounds(maze), frame)

  x = (room.width - lines_width) / 2
  var y = frame.height + 34
  drawing.add("<g font-weight='bold'>{line(x, y, "", "You", "Slime")}</g>\n")
  for at, turn in stage {
    y += line_height
    drawing.add(line(x, y, "{first + at}", reader_words(turn), slime_words(maze, turn)))
  }

  if is_last {
    y += line_height
    drawing.add(line(x, y, "{first + stage.size}", "{maze.exit.side.name} to safety", ""))
  }

  Panel { drawing, width: room.width, height: y + panel_gap }
}

fn map_frame(maze: Maze, room: MapRoom) -> Frame {
  bounds = board.bounds(maze)
  height = min(room.width * bounds.height / bounds.width, room.height)
  Frame { x: 0, y: 0, width: room.width, height }
}

fn line(x: Int, y: Int, number: Str, reader: Str, slime: Str) -> Html {
  """
    <g class='turn' transform='translate({x} {y})'>
    <text x='85' text-anchor='end'>{number}</text>
    <text class='for-reader' x='110'>{reader}</text>
    <text class='for-slime' x='320'>{slime}</text>
    </g>

    """
}

fn reader_words(turn: Turn) -> Text {
  match turn.move {
    :step(direction) => "{direction.name} to {name_of(turn.after.reader)}"
    :pause => "pause at {name_of(turn.after.reader)}"
  }
}

fn slime_words(maze: Maze, turn: Turn) -> Text {
  end = name_of(turn.after.slime)
  if turn.traps_slime(maze) { return "trapped at {end}" }
  if turn.after.slime == turn.before.slime { return "stuck at {end}" }
  if turn.after.slime == turn.slime_midway { return "{end}, then stuck" }
  "{name_of(turn.slime_midway)}, then {end}"
}

// Lays the panels out in as many columns as makes them largest, once they're scaled to fit one
// sheet.
fn largest_grid(panels: [Panel]) -> Grid {
  grids = List.filled_by(panels.size, at => grid(panels, at + 1))
  grids.max_by(each_grid => each_grid.scale()) else panic("a key has at least one stage")
}

data Grid { drawing: Html, bounds: Frame }

fn grid(panels: [Panel], columns: Int) -> Grid {
  column_width = panels[0].width + panel_gap
  var drawing: Html = "", y = 0
  for row in panels.chunks(columns) {
    for column, panel in row {
      x = column * column_width
      drawing.add("<g transform='translate({x} {y})'>\n{panel.drawing}</g>\n")
    }

    y += row.map(panel => panel.height).max() else panic("a row has at least one panel")
  }

  width = columns * column_width - panel_gap
  Grid { drawing, bounds: Frame { x: 0, y: 0, width, height: y } }
}

fn Grid.scale(self) -> F64 { paper.scale_to_fit(@bounds, panels_frame) }
