// Reads the mazes on a page or a key for the tabletop model. It calls none of the program's code.
import ./svg { between, int_attribute, numbers_in, pictures_in, sheets_in, words_on }
import ./tabletop { Spot, Table, reminder, rules }

// Returns each picture of a maze on a page, in order. One of the rules' pictures has four squares.
pub fn tables_on(page: Str, min_squares: Int = 16) -> List<Table> {
  var tables = List<Table>()
  for sheet in sheets_in(page) {
    words = words_on(sheet)
    is_up_or_down_first =
      words.contains(rules(is_up_or_down_first: true)) or words.contains(reminder)
    for picture in pictures_in(sheet) {
      if picture.count("class='floor") >= min_squares {
        tables.push(Table { ..table_in(picture), is_up_or_down_first })
      }
    }
  }

  tables
}

pub fn table_in(picture: Str) -> Table {
  var size = (0, 0), wall_middles = Set<Spot>()
  for element in picture.split('<') {
    if element.starts_with("rect class='floor") {
      size = (int_attribute(element, "x") + 100, int_attribute(element, "y") + 100)
    } else if element.starts_with("line class='wall'") {
      wall_middles.add(middle_of_wall(element))
    }
  }

  Table {
    size,
    wall_middles,
    you: coin(picture, "reader-coin"),
    slime: coin(picture, "slime-coin"),
  }
}

// A wall has to run from one corner of a square to the next, or a reader couldn't tell what it
// blocks.
fn middle_of_wall(line: Str) -> Spot {
  [x1, y1, x2, y2] = ["x1", "y1", "x2", "y2"].map(name => int_attribute(line, name))
    else panic("a line has two ends")
  expect [x1, y1, x2, y2].all(place => place % 100 == 0)
  expect (x2 - x1).abs() + (y2 - y1).abs() == 100
  ((x1 + x2) / 2, (y1 + y2) / 2)
}

// Returns the square that a coin is drawn in.
fn coin(picture: Str, class: Str) -> Spot {
  place = numbers_in(between(picture, "class='{class}' transform='translate(", ")"))
  spot_at(place[0], place[1])
}

// Returns the square that a point is in, which may be outside the maze.
pub fn spot_at(x: Int, y: Int) -> Spot {
  (x.floor_div(100) * 100 + 50, y.floor_div(100) * 100 + 50)
}
