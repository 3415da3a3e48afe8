// The slanted cards at the tips of bones, which hold a heading, or a cause with its number and
// votes.
import markup
import ./canvas { Point, ink, paper, slant }
import ./causes { Cause }
import ./layout { Extent }
import ./lettering { Font, Line, Paragraph }
import ./marks { Marks, figure_font }
import ./packing { Area }

const heading_font = Font { size: 17, is_bold: true }
const padding = 11
const spacing = 8
const vote_color = "#9c4206"
const dot_radius = 4
const dot_room = 2 * dot_radius + 3  // From the dot's left edge to the count of votes.

pub type Card = heading(Paragraph) | cause(Paragraph, Tags)

// What stands to the left and the right of a cause's words.
pub data Tags { number: Int, marks: Marks, votes: Line? }

// The card has the number and the votes of `cause`, and shows no votes if it has none.
pub spec fn are_tags_of(tags: Tags, cause: Cause) -> Bool {
  tags.number == cause.number
    and if tags.votes is some(votes) {
      cause.votes() > 0 and votes.text == signed_decimal(cause.votes())
    } else {
      cause.votes() == 0
    }
}

pub fn for_heading(text: Str) -> Card { :heading(heading_font.wrap(text, 190)) }

pub fn for_cause(text: Str, depth: Int, cause: Cause, cause_marks: Marks) -> Card {
  claim result is :cause(_, tags) and are_tags_of(tags, cause) and tags.marks == cause_marks

  (size, max_width) = if depth == 2 { (14, 130) } else { (12, 100) }
  words = Font { size }.wrap(text, max_width)
  votes: Line? = if cause.votes() > 0 { figure_font.line("{cause.votes()}") } else { none }
  :cause(words, Tags { number: cause.number, marks: cause_marks, votes })
}

// Both sizes are even, so that the card is centered on its bone with nothing to spare.
pub fn Card.extent(self) -> Extent {
  (width, height) = match self {
    :heading(words) => (words.width() + 4 * padding, words.height() + 14)
    :cause(words, tags) => (
      2 * padding
        + tags.number_width()
        + spacing
        + words.width()
        + tags.votes_width()
        + tags.star_width(),
      max(words.height(), 22) + 8,
    )
  }

  Extent { width: width.round_up(2), height: height.round_up(2) }
}

pub fn Card.draw(self, bone: Int, area: Area) -> Html {
  left = canvas.on_page(area.x1, (area.y0 + area.y1) / 2)
  lean = if area.y0 > 0 { slant } else { -slant }
  corners = canvas.corners(area)
  match self {
    :heading(words) => """
      <g id="card-{bone}"><polygon points="{canvas.point_list(corners)}" fill="{ink}" stroke="{ink}" stroke-width="2"/>
      {canvas.paragraph(words, right_of(left, 2 * padding), lean, paper)}</g>

      """
    :cause(words, tags) => {
      words_start = right_of(left, padding + tags.number_width() + spacing)
      var contents = tags.marks.draw_shape(corners)
      contents.add(tags.marks.draw_badge(tags.number, right_of(left, padding)))
      contents.add(canvas.paragraph(words, words_start, lean, ink))
      contents.add(tags.draw_votes(right_of(words_start, words.width() + spacing)))
      star_start = words.width() + tags.votes_width() + spacing
      contents.add(tags.marks.draw_star(right_of(words_start, star_start + marks.star_width / 2)))
      "<g id=\"card-{bone}\">{contents}</g>\n"
    }
  }
}

fn right_of(point: Point, distance: Int) -> Point { Point { ..point, x: point.x + F64(distance) } }

fn Tags.number_width(self) -> Int { @marks.badge_width(@number) }

fn Tags.votes_width(self) -> Int {
  if @votes is some(votes) { spacing + dot_room + votes.width } else { 0 }
}

fn Tags.star_width(self) -> Int {
  if @marks.has_star { spacing + marks.star_width } else { 0 }
}

// A sticky dot, and how many people gave one.
fn Tags.draw_votes(self, left: Point) -> Html {
  votes = @votes else return ""
  """
    <circle cx="{left.x + F64(dot_radius)}" cy="{left.y}" r="{dot_radius}" fill="{vote_color}"/>
    {canvas.text(votes, figure_font, right_of(left, dot_room), vote_color)}
    """
}
