// The key: a panel for each stage of the escape, with a map and a line for each turn.
import markup
import ./board
import ./designer { Recipe }
import ./maze { Maze }
import ./paper { Frame, margin }
import ./puzzle { Puzzle }
import ./replay { Turn, replay }
import ./stage_map { name_of }
import ./stages

const panel_width = 600
const panel_gap = 40
const max_map_height = 800
const line_height = 39
const panels_frame = Frame { x: margin, y: 350, width: paper.inner_width, height: 2290 }

const legend = "Numbers show where each coin ends a turn. The slime’s route is dashed, and a pocket that traps it is green."

data Panel { drawing: Html, height: Int }

pub fn draw(puzzle: Puzzle, recipe: Recipe) -> Text {
  draw_stages(puzzle.maze, stages.divide(replay(puzzle.maze, puzzle.start, puzzle.key)), recipe)
}

fn draw_stages(maze: Maze, all_stages: [List<Turn>], recipe: Recipe) -> Text {
  var panels = List<Panel>(), first = 1
  for at, stage in all_stages {
    panels.push(panel(maze, stage, first, at == all_stages.size - 1))
    first += stage.size
  }

  body: Html =
    "<text class='centered' x='{paper.center}' y='304'>{legend}</text>\n{arrange(panels)}"
  turn_count = all_stages.sum(stage => stage.size) + 1  // The last is the step through the gap.
  subtitle = "The quickest escape takes {turn_count} turns. Read the maps from left to right."
  paper.sheet("Outwit the Slime: the key", subtitle, body, recipe)
}

// `first` is the number of the stage's first turn. The last panel also has the step through the
// gap.
fn panel(maze: Maze, stage: [Turn], first: Int, is_last: Bool) -> Panel {
  bounds = board.bounds(maze)
  map_height = min(panel_width * bounds.height / bounds.width, max_map_height)
  map_frame = Frame { x: 0, y: 0, width: panel_width, height: map_height }
  var drawing = paper.fit(stage_map.draw(maze, stage, first, is_last), bounds, map_frame)

  var y = map_height + 34
  drawing.add("<g font-weight='bold'>{line(y, "", "You", "Slime")}</g>\n")
  for at, turn in stage {
    y += line_height
    drawing.add(line(y, "{first + at}", reader_words(turn), slime_words(maze, turn)))
  }

  if is_last {
    y += line_height
    drawing.add(line(y, "{first + stage.size}", "{maze.exit.side.name} to safety", ""))
  }

  Panel { drawing, height: y + panel_gap }
}

fn line(y: Int, number: Str, reader: Str, slime: Str) -> Html {
  """
    <g class='turn' transform='translate(0 {y})'>
    <text x='85' text-anchor='end'>{number}</text>
    <text class='for-reader' x='110'>{reader}</text>
    <text class='for-slime' x='320'>{slime}</text>
    </g>

    """
}

fn reader_words(turn: Turn) -> Text {
  match turn.move {
    :step(direction) => "{direction.name} to {name_of(turn.after.reader)}"
    :pause => "pause at {name_of(turn.after.reader)}"
  }
}

fn slime_words(maze: Maze, turn: Turn) -> Text {
  end = name_of(turn.after.slime)
  if turn.traps_slime(maze) { return "trapped at {end}" }
  if turn.after.slime == turn.before.slime { return "stuck at {end}" }
  if turn.after.slime == turn.slime_midway { return "{end}, then stuck" }
  "{name_of(turn.slime_midway)}, then {end}"
}

// Lays the panels out in as many columns as makes them largest, once they're scaled to fit the
// page.
fn arrange(panels: [Panel]) -> Html {
  grids = List.filled_by(panels.size, at => grid(panels, at + 1))
  best = grids.max_by(each_grid => each_grid.scale()) else panic("a key has at least one stage")
  paper.fit(best.drawing, best.bounds, panels_frame)
}

data Grid { drawing: Html, bounds: Frame }

fn grid(panels: [Panel], columns: Int) -> Grid {
  var drawing: Html = "", y = 0
  for row in panels.chunks(columns) {
    for column, panel in row {
      x = column * (panel_width + panel_gap)
      drawing.add("<g transform='translate({x} {y})'>\n{panel.drawing}</g>\n")
    }

    y += row.map(panel => panel.height).max() else panic("a row has at least one panel")
  }

  width = columns * (panel_width + panel_gap) - panel_gap
  Grid { drawing, bounds: Frame { x: 0, y: 0, width, height: y } }
}

fn Grid.scale(self) -> F64 {
  min(F64(panels_frame.width) / F64(@bounds.width), F64(panels_frame.height) / F64(@bounds.height))
}
