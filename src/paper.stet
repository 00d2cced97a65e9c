// The sheet that each page is drawn on. Lengths are in tenths of a millimeter.
import markup
import ./designer { Recipe }

// The sheet is as wide as A4 and as tall as US Letter, so that it fits on either.
const width = 2100
const height = 2790
pub const margin = 130
pub const inner_width = width - 2 * margin
pub const center = width / 2

const style: Html = embed "style.html"

pub data Frame { x: Int, y: Int, width: Int, height: Int }

// Returns a whole SVG file. Its footer has the command that makes the same maze again.
pub fn sheet(title: Str, subtitle: Str, body: Html, recipe: Recipe) -> Text {
  page: Html = """
    <svg xmlns="http://www.w3.org/2000/svg" width="{width / 10}mm" height="{height / 10}mm" viewBox="0 0 {width} {height}">
    <title>{title}</title>
    {style}
    <rect width="{width}" height="{height}" fill="white"/>
    <text class="title centered" x="{center}" y="190">{title}</text>
    <text class="centered" x="{center}" y="258">{subtitle}</text>
    {body}
    <text class="footer centered" x="{center}" y="{height - 90}">{command_for(recipe)}</text>
    </svg>

    """
  page.xml()
}

fn command_for(recipe: Recipe) -> Text {
  "slime --seed {recipe.seed} --width {recipe.width} --height {recipe.height} --level {recipe.level.name}"
}

// Scales `part` of a drawing to fit the frame, and centers it there.
pub fn fit(drawing: Html, part: Frame, frame: Frame) -> Html {
  """
    <svg x="{frame.x}" y="{frame.y}" width="{frame.width}" height="{frame.height}" viewBox="{part.x} {part.y} {part.width} {part.height}">
    {drawing}</svg>

    """
}

// SVG doesn't wrap text, so the caller breaks the lines.
pub fn paragraph(x: Int, y: Int, text: Str) -> Html {
  var lines: Html = ""
  for at, line in text.lines() { lines.add("<text x='{x}' y='{y + 46 * at}'>{line}</text>\n") }
  lines
}
