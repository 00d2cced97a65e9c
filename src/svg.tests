// Cuts up the text of the program's SVG files. It calls none of the program's code.

// One of a key's maps, with its lines of turns. `x` and `y` are its place among the sheet's panels.
pub data Panel { x: Int, y: Int, drawing: Str }

pub fn between(text: Str, before: Str, after: Str) -> Str {
  (text.cut_text(before).1 else panic("the page lacks {before}")).cut_text(after).0
}

// Returns what follows each `marker`, up to the next. What comes before the first is left out.
pub fn after_each(text: Str, marker: Str) -> List<Str> { copy text.split_text(marker).list()[1..] }

pub fn number(text: Str) -> Int { text.to_int() else panic("{text} isn't a number") }

pub fn numbers_in(text: Str) -> List<Int> { text.words().map(number) }

// This finds only a value that's in single quotes.
pub fn attribute(element: Str, name: Str, otherwise: Str = "") -> Str {
  element.cut_text(" {name}='").1?.cut('\'').0 else otherwise
}

pub fn int_attribute(element: Str, name: Str) -> Int { number(attribute(element, name)) }

pub fn words_in(element: Str) -> Str { between(element, ">", "<") }

// Returns all that's written on a page, in order, wherever its lines are broken.
pub fn words_on(page: Str) -> Text { after_each(page, "<text").map(words_in).join(" ") }

// Returns the options in the first footer, without the program's name.
pub fn footer_of(sheet: Str) -> Str { between(sheet, ">slime ", "<") }

// Returns each sheet in a file, in order. A sheet begins with its white background.
pub fn sheets_in(file: Str) -> List<Str> { after_each(file, "<rect width=") }

// Returns each picture on a sheet, in order, with all that follows it until the next one begins.
pub fn pictures_in(sheet: Str) -> List<Str> { after_each(sheet, "<svg x=") }

// A page's first picture is its maze, and the others belong to the rules.
pub fn maze_picture(page: Str) -> Str { pictures_in(page)[0] }

// The first picture on a key's sheet holds all of its panels.
pub fn panels_picture(sheet: Str) -> Str { pictures_in(sheet)[0] }

// Each of the other pictures is a panel's map. The tag that places the panel comes just before it.
pub fn panels_on(sheet: Str) -> List<Panel> {
  pictures = pictures_in(sheet)
  var panels = List<Panel>()
  for at in 1..pictures.size {
    place = pictures[at - 1].cut_last('(').1?.cut(')').0 else panic("a panel has no place")
    [x, y] = numbers_in(place) else panic("a place has two numbers")
    panels.push(Panel { x, y, drawing: pictures[at] })
  }

  panels
}

// Returns the rows under a panel's map: its heading, and then one for each turn.
pub fn Panel.rows(self) -> List<Str> {
  after_each(@drawing, "<g class='turn'").map(row => row.cut_text("</g>").0)
}
