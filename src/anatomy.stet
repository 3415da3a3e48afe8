// The head and the tail.
import markup
import ./canvas { Point, ink, paper }
import ./layout { Extent }
import ./lettering { Font, Paragraph }
import ./packing { Area }

pub const tail_extent = Extent { width: 90, height: 220 }

pub data Head { words: Paragraph, length: Int, half_height: Int }

pub fn Head.new(problem: Str) -> Head {
  font = Font { size: 20, is_bold: true }

  // A long problem gets longer lines as well as more of them, so that the head keeps its shape.
  words = font.wrap(problem, max(170, (font.line(problem).width * 40).isqrt()))
  width = max(words.width(), 110)
  Head { words, length: width * 4 / 3 + 80, half_height: max(words.height() + 60, width * 2 / 3) }
}

// How far back the tips of the gills reach. They sweep back less steeply than the ribs do, so the
// head touches only the spine.
pub fn Head.gill(self) -> Int { -@half_height / 4 }

pub fn Head.draw(self) -> Html {
  (length, top) = (@length, -@half_height)
  (gill, brow, lip) = (@gill(), length / 2, length * 9 / 10)
  eye = Point { x: F64(length * 9 / 20), y: F64(-@words.height() / 2 - 28) }
  outline = "M{gill},{top} C{brow},{top} {lip},{top / 2} {length},-6 L{length - 42},10 "
    + "L{length - 8},22 C{lip - 10},{-top / 2} {brow},{-top} {gill},{-top} Q{-gill},0 {gill},{top}Z"
  """
    <g id="head"><path d="{outline}" fill="{ink}" stroke="{ink}" stroke-width="4"/>
    <circle cx="{eye.x}" cy="{eye.y}" r="13" fill="{paper}"/>
    <circle cx="{eye.x + 3.0}" cy="{eye.y}" r="6" fill="{ink}"/>
    {canvas.paragraph(@words, Point { x: 28.0, y: 0.0 }, 0.0, paper)}</g>

    """
}

// The spine's card straddles the spine, so the slant bends it into a fork, which the fin stays
// inside.
pub fn draw_tail(area: Area) -> Html {
  Area { x0, x1, y0, y1 } = area
  points = canvas.point_list([
    canvas.on_page(x0, 0),
    canvas.on_page(x0 + 22, y1 * 3 / 5),
    canvas.on_page(x1, y1),
    canvas.on_page(x1 - 12, 0),
    canvas.on_page(x1, y0),
    canvas.on_page(x0 + 22, y0 * 3 / 5),
  ])
  """
    <g id="card-0"><polygon points="{points}" fill="{ink}" stroke="{ink}" stroke-width="4"/></g>

    """
}
