// Checks that what's drawn on a page can be seen there. It calls none of the program's code.
import ./maze_reader { spot_at, table_in, tables_on }
import ./ruler
import ./svg { Panel, after_each, between, int_attribute, number, numbers_in, sheets_in, words_on }
import ./tabletop { Table }

data Area { x: Int, y: Int, width: Int, height: Int }

fn Area.holds(self, x: Int, y: Int) -> Bool { @x <= x <= @x + @width and @y <= y <= @y + @height }

fn Area.comes_before(self, next: Area) -> Bool {
  @y + @height <= next.y or (@y == next.y and @x + @width <= next.x)
}

// Returns the part of a picture that shows.
fn view_of(picture: Str) -> Area {
  [x, y, width, height] = numbers_in(between(picture, "viewBox=\"", "\"")) else panic("bad view")
  Area { x, y, width, height }
}

// A browser shows an error in place of a file whose elements aren't properly nested.
fn check_nesting(page: Str) {
  var open = List<Text>()
  for element in after_each(page, "<") {
    (tag, some(_)) = element.cut('>') else panic("a tag isn't finished")
    if tag.strip_prefix("/") is some(name) {
      expect open.pop() == name
    } else if not tag.ends_with("/") {
      open.push(tag.cut(' ').0)
    }
  }

  expect open.is_empty()
}

// Without its style, a wall or a route is invisible, and a floor is black.
fn check_styles(page: Str) {
  style = between(page, "<style>", "</style>")
  for rest in after_each(page, "class='") {
    for class in rest.cut('\'').0.words() {
      expect class.ends_with("-coin") or style.contains(".{class} ")
    }
  }

  expect between(style, ".wall \{", "}").contains("stroke: #22303a; stroke-width: 10;")
  expect between(style, "\n  .route \{", "}").contains("fill: none; stroke: currentColor;")

  // The key's legend promises these two.
  expect between(style, ".for-slime .route \{", "}").contains("stroke-dasharray")
  expect between(style, ".trap \{", "}").contains("fill: #c5eab2;")
}

// Each sheet prints at its full size on one piece of A4 or US Letter. A browser adds a margin of
// its own, unless the file turns that off.
fn check_paper(page: Str) {
  count = sheets_in(page).size
  size = "\"210mm\" height=\"{279 * count}mm\" viewBox=\"0 0 2100 {2790 * count}\""
  expect between(page, " width=", ">").starts_with(size)
  expect page.contains("@page \{ margin: 0; }")
}

// The whole maze shows, with its labels and numbers.
fn check_view(picture: Str, maze: Table) {
  view = view_of(picture)
  expect view.holds(0, 0) and view.holds(maze.size.0, maze.size.1)
  for element in picture.cut_text("</svg>").0.split('<') {
    if element.starts_with("text") {
      expect view.holds(int_attribute(element, "x"), int_attribute(element, "y"))
    }
  }
}

// The arrow points straight out through the gap.
fn check_arrow(picture: Str, maze: Table) {
  ends = between(picture, "class='arrow' d='M", "M").replace("L", " ")
  [tail_x, tail_y, tip_x, tip_y] = numbers_in(ends) else panic("an arrow has two ends")
  (dx, dy) = ((tip_x - tail_x).sign(), (tip_y - tail_y).sign())
  outside = spot_at(tip_x, tip_y)
  inside = (outside.0 - 100 * dx, outside.1 - 100 * dy)
  expect dx.abs() + dy.abs() == 1 and view_of(picture).holds(tip_x, tip_y)
  expect maze.is_outside(outside) and not maze.is_outside(inside)
  expect maze.go(inside, dx, dy) == outside
}

// Returns the room that a panel's map and lines take.
fn area_of(panel: Panel) -> Area {
  var bottom = number(between(panel.drawing, "height=\"", "\""))
  for row in panel.rows() {
    baseline = numbers_in(between(row, "translate(", ")"))[1]
    expect baseline >= bottom + 30  // That's the size of the type.
    bottom = baseline
  }

  width = number(between(panel.drawing, "width=\"", "\""))
  Area { x: panel.x, y: panel.y, width, height: bottom }
}

pub fn check_page(page: Str) {
  check_nesting(page)
  check_styles(page)
  check_paper(page)
  expect sheets_in(page).size == 1
  picture = svg.maze_picture(page)
  check_view(picture, table_in(picture))
  check_arrow(picture, table_in(picture))
  check_warning(page)
}

// Someone who knows the game doesn't read the rules again, so a page warns of an unusual habit, and
// only of that.
fn check_warning(page: Str) {
  maze = tables_on(page)[0]
  expect words_on(page).count(tabletop.warning) == if maze.is_up_or_down_first { 1 } else { 0 }
  if not maze.is_up_or_down_first { return }

  all_writing = ruler.writing_on(page)
  ruler.check_writing(all_writing)
  warning = all_writing.first_where(writing => writing.words == tabletop.warning)
    else panic("the warning should have a line to itself")
  rules = all_writing.filter(writing => tabletop.rules(true).contains(writing.words))
  expect warning.is_bold and rules.all(writing => writing.points <= warning.points)

  // The maze's picture has the exit's arrow in it.
  (title, picture) = (all_writing[0], ruler.pictures_on(page)[0])
  expect title.bounds.bottom < warning.bounds.top and warning.bounds.bottom < picture.frame.top

  // With no warning, the maze and a border of 120 units are fitted to 184 by 180 mm.
  usual_scale = min(184.0 / F64(maze.size.0 + 120), 180.0 / F64(maze.size.1 + 120))
  expect picture.scale >= 0.95 * usual_scale
}

pub fn check_key(key: Str) {
  check_nesting(key)
  check_styles(key)
  check_paper(key)
  sheets = sheets_in(key)
  footer = svg.footer_of(key)
  for at, sheet in sheets {
    which = if sheets.size == 1 { "" } else { " Sheet {at + 1} of {sheets.size}" }
    expect words_on(sheet).starts_with("Outwit the Slime: the key ")
    expect words_on(sheet).ends_with(" slime {footer}{which}")
    check_panels(sheet, is_last: at == sheets.size - 1)
  }

  check_order(key)
  check_clear_of_maps(key)
}

// Whatever is written around the maps, from the title to the footer, stays out of their room.
fn check_clear_of_maps(key: Str) {
  pictures = ruler.pictures_on(key)
  around_maps = ruler.writing_on(key).filter(writing => not writing.is_in_picture)

  // Each sheet has at least its title, its subtitle, the legend and the footer.
  expect around_maps.size >= 4 * sheets_in(key).size
  for writing in around_maps {
    expect not pictures.any(picture => picture.frame.overlaps(writing.bounds))
  }
}

// The sheets lie one below another, in order.
fn check_order(file: Str) {
  titles = ruler.writing_on(file).filter(writing => writing.words.starts_with("Outwit"))
  expect titles.map(title => title.sheets_above())
    == List.filled_by(sheets_in(file).size, at => F64(at))
}

// After its cover, if it has one, a booklet's file has just the sheets of these files, in order.
// Each is drawn as it is there, and then says which maze it's for.
pub fn check_booklet(file: Str, files_alone: [Text], covers: Int) {
  check_nesting(file)
  check_styles(file)
  check_paper(file)
  check_order(file)
  for on_sheet in ruler.writing_on(file).chunks_by(writing => writing.sheets_above()) {
    ruler.check_writing(on_sheet)
  }

  sheets = sheets_in(file)
  var next = covers
  for at, alone in files_alone {
    for sheet in sheets_in(alone) {
      expect sheets[next].starts_with(drawing_on(sheet))
      expect words_on(sheets[next]) == "{words_on(sheet)} Maze {at + 1} of {files_alone.size}"
      next += 1
    }
  }

  expect next == sheets.size
}

// Leaves out the tags that end a sheet, and those that begin the next. Its last mark is some text.
fn drawing_on(sheet: Str) -> Text {
  pieces = sheet.split_text("</text>").list()
  pieces[..pieces.size - 1].join("</text>")
}

// The panels show in full, and go from left to right and then down, without overlapping.
fn check_panels(sheet: Str, is_last: Bool) {
  panels = svg.panels_on(sheet)
  expect panels.size >= if is_last { 1 } else { 4 }
  view = view_of(svg.panels_picture(sheet))
  var earlier = List<Area>()
  for at, panel in panels {
    maze = table_in(panel.drawing)
    check_view(panel.drawing, maze)
    if not is_last or at < panels.size - 1 { check_arrow(panel.drawing, maze) }

    area = area_of(panel)
    expect view.holds(area.x, area.y) and view.holds(area.x + area.width, area.y + area.height)
    expect earlier.all(other => other.comes_before(area))
    earlier.push(area)
  }
}
