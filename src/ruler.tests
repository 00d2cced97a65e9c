// Measures the type on a page that's printed at full size. It calls none of the program's code.
import ./tabletop { between }

// One piece of text. A line of turns is made of three.
pub data Writing { words: Text, points: F64, is_in_turn: Bool }

// What an element takes from those around it. `scale` is the millimeters in one of its units.
data Pen { scale: F64, is_in_turn: Bool = false }

const mm_per_point = 25.4 / 72.0

pub fn writing_on(page: Str) -> List<Writing> {
  style = between(page, "<style>", "</style>")
  var pens: List<Pen> = [Pen { scale: 1.0 }], found = List<Writing>()
  for element in page.replace("\"", "'").split('<') {
    (tag, some(words)) = element.cut('>') else continue
    pen = pens[pens.size - 1]
    match tag.cut(' ').0 {
      "svg" => pens.push(pen.in_picture(tag))
      "g" => pens.push(pen.in_group(tag))
      "/svg" | "/g" => _ = pens.pop()
      "text" => found.push(pen.write(tag, words, style))
      else => {}
    }
  }

  found
}

// Nothing is under 6 points, and no line of turns is under 8.
pub fn check_sizes(key: Str) {
  all_writing = writing_on(key)
  expect all_writing.any(writing => writing.is_in_turn)
  for writing in all_writing {
    expect writing.points >= if writing.is_in_turn { 8.0 } else { 6.0 }
  }
}

fn Pen.in_picture(self, tag: Str) -> Pen {
  [_, _, view_width, view_height] = lengths_in(attribute(tag, "viewBox")) else panic("bad view")
  (width, height) = (length(attribute(tag, "width")), length(attribute(tag, "height")))
  Pen { ..self, scale: @scale * min(width / view_width, height / view_height) }
}

fn Pen.in_group(self, tag: Str) -> Pen {
  zoom = if tag.contains("scale(") { length(between(tag, "scale(", ")")) } else { 1.0 }
  Pen { scale: @scale * zoom, is_in_turn: @is_in_turn or attribute(tag, "class") == "turn" }
}

fn Pen.write(self, tag: Str, words: Str, style: Str) -> Writing {
  // The rules that apply to this text, with the strongest first.
  var selectors = attribute(tag, "class").words().map(class => ".{class}") + ["text"]
  if @is_in_turn { selectors.insert(0, ".turn text") }
  rules = selectors.filter_map(selector => style.cut_text("  {selector} \{").1?.cut('}').0).join("")

  size = @scale * length(between(rules, "font-size: ", "px"))
  Writing { words, points: size / mm_per_point, is_in_turn: @is_in_turn }
}

// An attribute that's left out is empty.
fn attribute(tag: Str, name: Str) -> Str { tag.cut_text(" {name}='").1?.cut('\'').0 else "" }

fn length(text: Str) -> F64 {
  text.trim_suffix("mm").to_float() else panic("{text} isn't a length")
}

fn lengths_in(text: Str) -> List<F64> { text.words().map(length) }
