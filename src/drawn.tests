// Gives one of the program's mazes to the tabletop model, by drawing it and reading the picture.
// It's here so that the model itself calls none of the program's code.
import ./board
import ./chase { Position }
import ./maze { Maze }
import ./maze_reader { table_in }
import ./tabletop { Table }

// The picture alone has no rules beside it, so the habit comes from the maze.
pub fn drawn(maze: Maze, start: Position) -> Table {
  picture = "{board.draw(maze).text()}{board.coins(start).text()}"
  Table { ..table_in(picture), is_up_or_down_first: maze.slime_habit is :up_or_down_first }
}
