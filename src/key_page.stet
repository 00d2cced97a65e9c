// The key: a panel for each stage of the escape, with a map and a line for each turn.
import markup
import ./board
import ./footer
import ./maze { Habit, Maze }
import ./paper { Frame, margin }
import ./puzzle { Puzzle }
import ./recipe { Recipe }
import ./replay { Turn, replay }
import ./stage_map { name_of }
import ./stages

// Below the subtitle comes the legend, then a line for any reminder, and then the panels' room,
// which runs down to just above the footer.
const legend_y = paper.subtitle_y + paper.line_spacing
const reminder_y = legend_y + paper.line_spacing
const room_top = reminder_y
const room_bottom = paper.footer_y - 30

// The panels fill their room but for this gap. It's above them if there's a reminder, and otherwise
// below, so either habit's maps have the same size and the same sheets.
const reminder_gap = 30

const panels_frame = Frame {
  x: margin,
  y: room_top,
  width: paper.inner_width,
  height: room_bottom - room_top - reminder_gap,
}

const lines_width = 600
const panel_gap = 40
const line_height = 39

// The most room that a map may take. Its panel is just as wide.
data MapRoom { width: Int, height: Int }

// For a key whose panels are scaled to fill one sheet.
const compact = MapRoom { width: lines_width, height: 800 }

// For a key that would then be too small to read. Its panels aren't scaled, and go two by two on
// each sheet. This height just fits two rows with the most lines, and gives the largest maze's
// numbers 6.1 points.
const roomy = MapRoom { width: (panels_frame.width - panel_gap) / 2, height: 778 }

// The sizes that style.html gives to the lines of turns, and to the smallest type on a map.
const line_type = 30.0
const map_type = 31.0

const min_line_points = 8.0
const min_map_points = 6.0

const title = "Outwit the Slime: the key"
const legend = "Numbers show where each coin ends a turn. The slime’s route is dashed, and a pocket that traps it is green."
const reminder = "The slime goes up or down first."

data Panel { drawing: Html, width: Int, height: Int }

// Panels in rows and columns. `bounds` is the part of the drawing that's fitted to `panels_frame`.
data Grid { drawing: Html, bounds: Frame }

pub fn draw(puzzle: Puzzle, recipe: Recipe) -> Text { paper.file(title, sheets(puzzle, recipe)) }

pub fn sheets(puzzle: Puzzle, recipe: Recipe) -> List<Html> {
  draw_stages(puzzle.maze, stages.divide(replay(puzzle.maze, puzzle.start, puzzle.key)), recipe)
}

fn draw_stages(maze: Maze, all_stages: [List<Turn>], recipe: Recipe) -> List<Html> {
  bodies = arrange(maze, all_stages).map(on_sheet => body(on_sheet, maze.slime_habit))
  turn_count = all_stages.sum(stage => stage.size) + 1  // The last is the step through the gap.
  subtitle = "The quickest escape takes {turn_count} turns. Read the maps from left to right."
  command = footer.for_maze(recipe)
  paper.numbered(bodies.map(drawing => paper.sheet(title, subtitle, drawing, command)))
}

fn body(on_sheet: Grid, habit: Habit) -> Html {
  legend_line: Html = "<text class='centered' x='{paper.center}' y='{legend_y}'>{legend}</text>\n"
  panels = paper.fit(on_sheet.drawing, on_sheet.bounds, panels_frame)
  match habit {
    :sideways_first => "{legend_line}{panels}"
    :up_or_down_first => "{legend_line}{reminder_line()}{paper.lowered(panels, reminder_gap)}"
  }
}

fn reminder_line() -> Html {
  "<text class='centered for-slime' x='{paper.center}' y='{reminder_y}' font-weight='bold'>{reminder}</text>\n"
}

// Returns the panels of each sheet.
fn arrange(maze: Maze, all_stages: [List<Turn>]) -> List<Grid> {
  whole = largest_grid(panels_for(maze, all_stages, compact))
  if is_readable(maze, compact, whole.scale()) { return [whole] }

  unscaled = Frame { ..panels_frame, x: 0, y: 0 }
  panels = panels_for(maze, all_stages, roomy)
  panels.chunks(4).map(four => Grid { ..grid(four, 2), bounds: unscaled })
}

// Whether all of a panel's type is large enough on paper, once the panel is scaled by this much.
fn is_readable(maze: Maze, room: MapRoom, scale: F64) -> Bool {
  map_scale = paper.scale_to_fit(board.bounds(maze), map_frame(maze, room))
  paper.points(line_type * scale) >= min_line_points
    and paper.points(map_type * map_scale * scale) >= min_map_points
}

fn panels_for(maze: Maze, all_stages: [List<Turn>], room: MapRoom) -> List<Panel> {
  var panels = List<Panel>(), first = 1
  for at, stage in all_stages {
    panels.push(panel(maze, stage, first, at == all_stages.size - 1, room))
    first += stage.size
  }

  panels
}

// `first` is the number of the stage's first turn. The last panel also has the step through the
// gap.
fn panel(maze: Maze, stage: [Turn], first: Int, is_last: Bool, room: MapRoom) -> Panel {
  frame = map_frame(maze, room)
  var drawing = paper.fit(stage_map.draw(maze, stage, first, is_last), board.bounds(maze), frame)

  x = (room.width - lines_width) / 2
  var y = frame.height + 34
  drawing.add("<g font-weight='bold'>{line(x, y, "", "You", "Slime")}</g>\n")
  for at, turn in stage {
    y += line_height
    drawing.add(line(x, y, "{first + at}", reader_words(turn), slime_words(maze, turn)))
  }

  if is_last {
    y += line_height
    drawing.add(line(x, y, "{first + stage.size}", "{maze.exit.side.name} to safety", ""))
  }

  Panel { drawing, width: room.width, height: y + panel_gap }
}

fn map_frame(maze: Maze, room: MapRoom) -> Frame {
  bounds = board.bounds(maze)
  height = min(room.width * bounds.height / bounds.width, room.height)
  Frame { x: 0, y: 0, width: room.width, height }
}

fn line(x: Int, y: Int, number: Str, reader: Str, slime: Str) -> Html {
  """
    <g class='turn' transform='translate({x} {y})'>
    <text x='85' text-anchor='end'>{number}</text>
    <text class='for-reader' x='110'>{reader}</text>
    <text class='for-slime' x='320'>{slime}</text>
    </g>

    """
}

fn reader_words(turn: Turn) -> Text {
  match turn.move {
    :step(direction) => "{direction.name} to {name_of(turn.after.reader)}"
    :pause => "pause at {name_of(turn.after.reader)}"
  }
}

fn slime_words(maze: Maze, turn: Turn) -> Text {
  end = name_of(turn.after.slime)
  if turn.traps_slime(maze) { return "trapped at {end}" }
  if turn.after.slime == turn.before.slime { return "stuck at {end}" }
  if turn.after.slime == turn.slime_midway { return "{end}, then stuck" }
  "{name_of(turn.slime_midway)}, then {end}"
}

// Lays the panels out in as many columns as makes them largest, once they're scaled to fit one
// sheet.
fn largest_grid(panels: [Panel]) -> Grid {
  grids = List.filled_by(panels.size, at => grid(panels, at + 1))
  grids.max_by(each_grid => each_grid.scale()) else panic("a key has at least one stage")
}

fn grid(panels: [Panel], columns: Int) -> Grid {
  column_width = panels[0].width + panel_gap
  var drawing: Html = "", y = 0
  for row in panels.chunks(columns) {
    for column, panel in row {
      x = column * column_width
      drawing.add("<g transform='translate({x} {y})'>\n{panel.drawing}</g>\n")
    }

    y += row.map(panel => panel.height).max() else panic("a row has at least one panel")
  }

  width = columns * column_width - panel_gap
  Grid { drawing, bounds: Frame { x: 0, y: 0, width, height: y } }
}

fn Grid.scale(self) -> F64 { paper.scale_to_fit(@bounds, panels_frame) }
