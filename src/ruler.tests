// Measures the type on a page that's printed at full size. It calls none of the program's code.
import ./svg { attribute, between }

// Lengths are in millimeters, from the top left corner of the file.
pub data Bounds { left: F64, top: F64, right: F64, bottom: F64 }

// One piece of text. A line of turns is made of three.
pub data Writing {
  words: Text,
  points: F64,
  is_bold: Bool,
  is_in_picture: Bool,
  is_in_turn: Bool,
  bounds: Bounds,
}

// A picture can't draw outside its frame. `scale` is the millimeters in one of its units.
pub data Picture { frame: Bounds, scale: F64 }

// What an element takes from those around it. `x` and `y` are its origin, and `scale` is the
// millimeters in one of its units.
data Pen {
  x: F64 = 0.0,
  y: F64 = 0.0,
  scale: F64 = 1.0,
  is_in_picture: Bool = false,
  is_in_turn: Bool = false,
}

const mm_per_point = 25.4 / 72.0
const sheet_width = 210.0
const sheet_height = 279.0

// Most printers can't reach any nearer to the paper's edge.
const unprinted_edge = 6.0

pub fn writing_on(page: Str) -> List<Writing> {
  style = between(page, "<style>", "</style>")
  var found = List<Writing>()
  for_each_element(page, (pen, tag, words) => {
    if tag.starts_with("text ") { found.push(pen.write(tag, words, style)) }
  })

  found
}

pub fn pictures_on(page: Str) -> List<Picture> {
  var found = List<Picture>()
  for_each_element(page, (pen, tag, _) => {
    if is_picture(tag) { found.push(pen.picture(tag)) }
  })

  found
}

// The whole file is an svg element too, but it has no place of its own.
fn is_picture(tag: Str) -> Bool { tag.starts_with("svg x=") }

// Gives `visit` the pen that an element is drawn with, its tag, and the words after that.
fn for_each_element(page: Str, visit: fn(Pen, Str, Str)) {
  var pens: List<Pen> = [Pen {}]
  for element in page.replace("\"", "'").split('<') {
    (tag, some(words)) = element.cut('>') else continue
    pen = pens[pens.size - 1]
    visit(pen, tag, words)
    match tag.cut(' ').0 {
      "svg" => pens.push(pen.in_picture(tag))
      "g" => pens.push(pen.in_group(tag))
      "/svg" | "/g" => _ = pens.pop()
      else => {}
    }
  }
}

// Nothing is under 6 points, no line of turns is under 8, and no text overlaps other text or is cut
// by a sheet's edge.
pub fn check_readable(key: Str) {
  all_writing = writing_on(key)
  expect all_writing.any(writing => writing.is_in_turn)
  check_writing(all_writing)
}

pub fn check_writing(all_writing: [Writing]) {
  for at, writing in all_writing {
    expect writing.points >= writing.min_points()
    expect writing.is_on_one_sheet()
    expect not all_writing[..at].any(other => other.bounds.overlaps(writing.bounds))
  }
}

pub fn Writing.min_points(self) -> F64 {
  if @is_in_turn { 8.0 } else { 6.0 }
}

pub fn Writing.sheets_above(self) -> F64 { (@bounds.top / sheet_height).floor() }

fn Writing.is_on_one_sheet(self) -> Bool {
  sheet_top = @sheets_above() * sheet_height
  across = unprinted_edge <= @bounds.left <= @bounds.right <= sheet_width - unprinted_edge
  (top, bottom) = (@bounds.top - sheet_top, @bounds.bottom - sheet_top)
  across and unprinted_edge <= top <= bottom <= sheet_height - unprinted_edge
}

pub fn Bounds.overlaps(self, other: Bounds) -> Bool {
  @left < other.right and other.left < @right and @top < other.bottom and other.top < @bottom
}

// A picture's view is scaled to fit its frame, and centered there.
fn Pen.in_picture(self, tag: Str) -> Pen {
  [view_x, view_y, view_width, view_height] =
    lengths_in(attribute(tag, "viewBox")) else panic("bad view")
  (width, height) = (length(attribute(tag, "width")), length(attribute(tag, "height")))
  zoom = min(width / view_width, height / view_height)
  x = length(attribute(tag, "x", "0")) + width / 2.0 - zoom * (view_x + view_width / 2.0)
  y = length(attribute(tag, "y", "0")) + height / 2.0 - zoom * (view_y + view_height / 2.0)
  Pen { ..@moved(x, y, zoom), is_in_picture: @is_in_picture or is_picture(tag) }
}

fn Pen.picture(self, tag: Str) -> Picture {
  near = @moved(length(attribute(tag, "x")), length(attribute(tag, "y")), 1.0)
  far = near.moved(length(attribute(tag, "width")), length(attribute(tag, "height")), 1.0)
  frame = Bounds { left: near.x, top: near.y, right: far.x, bottom: far.y }
  Picture { frame, scale: @in_picture(tag).scale }
}

fn Pen.in_group(self, tag: Str) -> Pen {
  transform = attribute(tag, "transform", "translate(0 0)")
  [x, y] = lengths_in(between(transform, "translate(", ")")) else panic("bad transform")
  zoom = if transform.contains("scale(") { length(between(transform, "scale(", ")")) } else { 1.0 }
  Pen { ..@moved(x, y, zoom), is_in_turn: @is_in_turn or attribute(tag, "class") == "turn" }
}

fn Pen.moved(self, x: F64, y: F64, zoom: F64) -> Pen {
  Pen { ..self, x: @x + @scale * x, y: @y + @scale * y, scale: @scale * zoom }
}

fn Pen.write(self, tag: Str, words: Str, style: Str) -> Writing {
  // The rules that apply to this text, with the strongest first.
  var selectors = attribute(tag, "class").words().map(class => ".{class}") + ["text"]
  if @is_in_turn { selectors.insert(0, ".turn text") }
  rules = selectors.filter_map(selector => style.cut_text("  {selector} \{").1?.cut('}').0).join("")

  size = @scale * length(between(rules, "font-size: ", "px"))
  width = size * words.char_list().sum(width_of)
  anchor = @moved(length(attribute(tag, "x")), length(attribute(tag, "y", "0")), 1.0)
  left = if attribute(tag, "text-anchor") == "end" {
    anchor.x - width
  } else if rules.contains("text-anchor: middle") {
    anchor.x - width / 2.0
  } else {
    anchor.x
  }

  (top, bottom) = (anchor.y - 0.75 * size, anchor.y + 0.21 * size)
  bounds = Bounds { left, top, right: left + width, bottom }
  is_bold = rules.contains("font-weight: bold") or attribute(tag, "font-weight") == "bold"
  points = size / mm_per_point
  Writing { words, points, is_bold, is_in_picture: @is_in_picture, is_in_turn: @is_in_turn, bounds }
}

// Returns about how wide a character is in Helvetica, as a share of the type's size.
fn width_of(letter: Char) -> F64 {
  match letter {
    ' ' | ',' | '.' | 'f' | 'i' | 'j' | 'l' | 't' => 0.3
    'A'..='Z' | 'm' | 'w' => 0.8
    else => 0.56
  }
}

fn length(text: Str) -> F64 {
  text.trim_suffix("mm").to_float() else panic("{text} isn't a length")
}

fn lengths_in(text: Str) -> List<F64> { text.words().map(length) }
