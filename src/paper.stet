// The sheets that the page and the key are drawn on. Lengths are in tenths of a millimeter.
import markup

// The sheet is as wide as A4 and as tall as US Letter, so that it fits on either.
const width = 2100
const height = 2790
pub const margin = 130
pub const inner_width = width - 2 * margin
pub const center = width / 2

// Every sheet has these three lines, and its body lies between the last two. The y of a line of
// text is its baseline.
const title_y = 190
pub const subtitle_y = 258
pub const footer_y = height - 90

// From one line of ordinary type to the next.
pub const line_spacing = 46

// Only browsers are sure to show an isolated sheet, and this many print in seconds as they are.
const max_plain_sheets = 30

const style: Html = embed "style.html"
const stack_style: Html = embed "stack_style.html"
const booklet_style: Html = embed "booklet_style.html"

pub data Frame { x: Int, y: Int, width: Int, height: Int }

// Returns the size in points of type that's this many tenths of a millimeter.
pub fn points(size: F64) -> F64 { size * 72.0 / 254.0 }

// `command` goes in the footer, and makes the same maze or booklet again.
pub fn sheet(title: Str, subtitle: Str, body: Html, command: Str) -> Html {
  """
    <rect width="{width}" height="{height}" fill="white"/>
    <text class="title centered" x="{center}" y="{title_y}">{title}</text>
    <text class="centered" x="{center}" y="{subtitle_y}">{subtitle}</text>
    {body}
    <text class="footer centered" x="{center}" y="{footer_y}">{command}</text>

    """
}

// Loose sheets get mixed up, so each says which it is, if there are several.
pub fn numbered(sheets: [Html]) -> List<Html> {
  if sheets.size == 1 { return copy sheets }
  List.filled_by(sheets.size, at => """
    {sheets[at]}<text x="{width - margin}" y="{footer_y}" text-anchor="end">Sheet {at + 1} of {sheets.size}</text>

    """)
}

// Adds a few words to the left of a sheet's footer.
pub fn labeled(sheet: Html, label: Str) -> Html {
  "{sheet}<text class='heading' x='{margin}' y='{footer_y}'>{label}</text>\n"
}

// Returns a whole SVG file, with the sheets one below another.
pub fn file(title: Str, sheets: [Html]) -> Text {
  require not sheets.is_empty()

  svg = if sheets is [only] { single(title, only) } else { stack(title, sheets, stack_style) }
  svg.xml()
}

// Like `file`, but it prints in place however many sheets it has. One maze's key is too short to
// need that, and has to stay the file that it always was.
pub fn booklet_file(title: Str, sheets: [Html]) -> Text {
  drawings = if sheets.size > max_plain_sheets { sheets.map(isolated) } else { copy sheets }
  stack(title, drawings, Html.join([stack_style, booklet_style])).xml()
}

// Chromium paints all of a file's sheets again for each piece of paper, and gives up on a hundred
// of them after a minute. But it skips a foreignObject that's off the paper.
fn isolated(sheet: Html) -> Html {
  // Html allows no interpolation beside these tags, so the sheet's size is written out.
  opening: Html = "<foreignObject width='2100' height='2790'><svg width='2100' height='2790' viewBox='0 0 2100 2790'>\n"
  closing: Html = "</svg></foreignObject>\n"
  Html.join([opening, sheet, closing])
}

fn single(title: Str, drawing: Html) -> Html {
  """
    <svg xmlns="http://www.w3.org/2000/svg" width="{width / 10}mm" height="{height / 10}mm" viewBox="0 0 {width} {height}">
    <title>{title}</title>
    {style}
    {drawing}</svg>

    """
}

// stack_style.html spreads the sheets out to print, which makes the picture taller, so they keep to
// its top.
fn stack(title: Str, drawings: [Html], print_style: Html) -> Html {
  var stacked: Html = ""
  for at, drawing in drawings {
    stacked.add("""
      <g class="sheet" style="--sheets-above: {at}" transform="translate(0 {at * height})">
      {drawing}</g>

      """)
  }

  full_height = drawings.size * height
  """
    <svg xmlns="http://www.w3.org/2000/svg" width="{width / 10}mm" height="{full_height / 10}mm" viewBox="0 0 {width} {full_height}" preserveAspectRatio="xMinYMin" style="--sheets: {drawings.size}">
    <title>{title}</title>
    {style}{print_style}
    {stacked}</svg>

    """
}

// Scales `part` of a drawing to fit the frame, and centers it there.
pub fn fit(drawing: Html, part: Frame, frame: Frame) -> Html {
  """
    <svg x="{frame.x}" y="{frame.y}" width="{frame.width}" height="{frame.height}" viewBox="{part.x} {part.y} {part.width} {part.height}">
    {drawing}</svg>

    """
}

// Returns how much `fit` scales by.
pub fn scale_to_fit(part: Frame, frame: Frame) -> F64 {
  min(F64(frame.width) / F64(part.width), F64(frame.height) / F64(part.height))
}

pub fn lowered(drawing: Html, distance: Int) -> Html {
  "<g transform='translate(0 {distance})'>\n{drawing}</g>"
}

// SVG doesn't wrap text, so the caller breaks the lines.
pub fn paragraph(x: Int, y: Int, text: Str) -> Html {
  var lines: Html = ""
  for at, line in text.lines() {
    lines.add("<text x='{x}' y='{y + line_spacing * at}'>{line}</text>\n")
  }

  lines
}
