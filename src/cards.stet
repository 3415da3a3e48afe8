// The slanted cards at the tips of bones, which hold a heading, or a cause with its number and
// votes.
import markup
import ./canvas { Point, ink, paper, slant }
import ./causes { Cause }
import ./layout { Extent }
import ./lettering { Font, Line, Paragraph }
import ./packing { Area }

const heading_font = Font { size: 17, is_bold: true }
const figure_font = Font { size: 11, is_bold: true }
const padding = 11
const spacing = 8
const vote_color = "#b4500a"

pub type Card = heading(Paragraph) | cause(Paragraph, Tags)

// What stands to the left and the right of a cause's words.
pub data Tags { number: Line, votes: Line? }

pub fn for_heading(text: Str) -> Card { :heading(heading_font.wrap(text, 190)) }

pub fn for_cause(text: Str, depth: Int, cause: Cause) -> Card {
  words = if depth == 2 {
    Font { size: 14 }.wrap(text, 140)
  } else {
    Font { size: 12 }.wrap(text, 110)
  }

  votes: Line? = if cause.votes() > 0 { figure_font.line("{cause.votes()}") } else { none }
  :cause(words, Tags { number: figure_font.line("{cause.number}"), votes })
}

// Both sizes are even, so that the card is centered on its bone with nothing to spare.
pub fn Card.extent(self) -> Extent {
  (width, height) = match self {
    :heading(words) => (words.width() + 4 * padding, words.height() + 14)
    :cause(words, tags) => (
      2 * padding + tags.number_width() + spacing + words.width() + tags.votes_width(),
      max(words.height(), 20) + 8,
    )
  }

  Extent { width: width.round_up(2), height: height.round_up(2) }
}

pub fn Card.draw(self, bone: Int, area: Area) -> Html {
  left = canvas.on_page(area.x1, (area.y0 + area.y1) / 2)
  lean = if area.y0 > 0 { slant } else { -slant }
  points = canvas.point_list(canvas.corners(area))
  match self {
    :heading(words) => """
      <g id="card-{bone}"><polygon points="{points}" fill="{ink}" stroke="{ink}" stroke-width="2"/>
      {canvas.paragraph(words, right_of(left, 2 * padding), lean, paper)}</g>

      """
    :cause(words, tags) => {
      words_start = right_of(left, padding + tags.number_width() + spacing)
      var contents = tags.draw_number(right_of(left, padding))
      contents.add(canvas.paragraph(words, words_start, lean, ink))
      contents.add(tags.draw_votes(right_of(words_start, words.width() + spacing)))
      """
        <g id="card-{bone}"><polygon points="{points}" fill="{paper}" stroke="#9db4c6"/>
        {contents}</g>

        """
    }
  }
}

fn right_of(point: Point, distance: Int) -> Point { Point { ..point, x: point.x + F64(distance) } }

fn Tags.number_width(self) -> Int { max(@number.width + 6, 20) }

fn Tags.votes_width(self) -> Int {
  if @votes is some(votes) { spacing + 11 + votes.width } else { 0 }
}

fn Tags.draw_number(self, left: Point) -> Html {
  width = @number_width()
  middle = Point { ..left, x: left.x + F64(width) / 2.0 }
  """
    <rect x="{left.x}" y="{left.y - 10.0}" width="{width}" height="20" rx="10" fill="#e2ebf2"/>
    {canvas.centered_text(@number, figure_font, middle, ink)}
    """
}

// A sticky dot, and how many people gave one.
fn Tags.draw_votes(self, left: Point) -> Html {
  votes = @votes else return ""
  """
    <circle cx="{left.x + 4.0}" cy="{left.y}" r="4" fill="{vote_color}"/>
    {canvas.text(votes, figure_font, right_of(left, 11), vote_color)}
    """
}
