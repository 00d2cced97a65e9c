// A booklet's two files: its cover and mazes, and its keys.
import markup
import ./board { Point }
import ./booklet { Booklet }
import ./footer
import ./key_page
import ./paper
import ./puzzle_page { title }

// The cover's list is drawn larger than the other type. The longest one fills the sheet.
const list_scale = 1.5
const row_height = 72

pub fn draw(booklet: Booklet) -> Text {
  var sheets: List<Html> = [cover(booklet)]
  for at, entry in booklet.entries {
    sheets.push(with_number(puzzle_page.sheet(entry.puzzle, entry.recipe), booklet, at))
  }

  paper.booklet_file("{title}: a booklet", sheets)
}

pub fn draw_keys(booklet: Booklet) -> Text {
  var sheets = List<Html>()
  for at, entry in booklet.entries {
    for sheet in key_page.sheets(entry.puzzle, entry.recipe) {
      sheets.push(with_number(sheet, booklet, at))
    }
  }

  paper.booklet_file("{title}: the keys", sheets)
}

// Returns a line for each maze, as in "Maze 3: 26 turns".
pub fn contents(booklet: Booklet) -> List<Text> {
  List.filled_by(booklet.entries.size, at => {
    "Maze {at + 1}: {booklet.entries[at].puzzle.key.size} turns"
  })
}

fn with_number(sheet: Html, booklet: Booklet, at: Int) -> Html {
  paper.labeled(sheet, "Maze {at + 1} of {booklet.entries.size}")
}

fn cover(booklet: Booklet) -> Html {
  var rows: Html = ""
  for at, line in contents(booklet) {
    y = at * row_height
    rows.add("""
      <rect x='0' y='{y}' width='42' height='42' fill='none' stroke='#22303a' stroke-width='3'/>
      <text x='72' y='{y + 34}'>{line}</text>

      """)
  }

  body: Html = """
    {board.reader_coin(Point { x: 430, y: 520 }, 4.0)}{board.slime_coin(Point { x: 1670, y: 520 }, 4.0)}
    <g transform='translate(790 400) scale({list_scale})'>
    {rows}</g>
    """
  subtitle =
    "{booklet.entries.size} mazes, each longer than the last. Tick the box when you get out."
  paper.sheet(title, subtitle, body, footer.for_booklet(booklet.plan))
}
