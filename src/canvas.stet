// Points on the page, and the marks that several parts of the picture share.
import markup
import ./lettering { Line, Paragraph, Font }
import ./packing { Area }

pub const ink = "#1d3557"
pub const paper = "#ffffff"

// How far a slanted bone leans toward the tail for each unit of height.
pub const slant = 0.5

// The spine's base is at the origin, the head is to its right, and y runs down the page.
pub data Point { x: F64, y: F64 }

// Takes a place in the spine's frame to the page. This only slides each row sideways, so pieces
// that were apart stay apart, and those that met still meet.
pub fn on_page(x: Int, y: Int) -> Point { Point { x: F64(-x) - slant * F64(y.abs()), y: F64(-y) } }

pub fn corners(area: Area) -> List<Point> {
  Area { x0, x1, y0, y1 } = area
  [on_page(x0, y0), on_page(x1, y0), on_page(x1, y1), on_page(x0, y1)]
}

pub fn point_list(points: [Point]) -> Text { points.map(point => "{point.x},{point.y}").join(" ") }

// `start` is the middle of the line's left end. Giving its length keeps it there in any font.
pub fn text(line: Line, font: Font, start: Point, color: Str) -> Html {
  baseline = start.y + F64(font.size * 3 / 8)
  weight = if font.is_bold { "bold" } else { "normal" }
  """
    <text x="{start.x}" y="{baseline}" font-size="{font.size}" font-weight="{weight}" fill="{color}" textLength="{line.width}" lengthAdjust="spacingAndGlyphs">{line.text}</text>

    """
}

pub fn centered_text(line: Line, font: Font, middle: Point, color: Str) -> Html {
  text(line, font, Point { ..middle, x: middle.x - F64(line.width) / 2.0 }, color)
}

// `start` is the middle of its left edge, which moves right by `lean` for each unit down the page.
pub fn paragraph(words: Paragraph, start: Point, lean: F64, color: Str) -> Html {
  var html: Html = ""
  for row, line in words.lines {
    down = F64((2 * row + 1) * words.font.line_height() - words.height()) / 2.0
    html.add(text(line, words.font, Point { x: start.x + lean * down, y: start.y + down }, color))
  }

  html
}
