// How a cause is highlighted. Support is shown by the fill and recurrence by the border and the
// badge, so a cause can show both, and they can be told apart without color. A root to fix first
// has a star as well.
import markup
import ./canvas { Point, ink, paper }
import ./causes { Cause }
import ./lettering { Font }
import ./ranking { Top }
import ./tracing { Findings }

pub const figure_font = Font { size: 11, is_bold: true }
const best_fill = "#ffd866"
const repeated_color = "#46708f"
const star_color = "#c62828"
pub const star_width = 18  // The width that `star_corners` span.

// A badge is a pill or a diamond, which stretches in the middle to hold its number.
const pill_radius = 10
const diamond_radius = 12

// Each shared root takes the next color, so that its places are easy to match by eye.
const root_colors: List<Text> = ["#c2185b", "#00796b", "#6a3fb5", "#1565c0", "#4b7a12", "#a33b00"]

// How a root comes to be shared, and the positions of the headings that share it, in order.
pub type Spread = written_under(List<Int>) | drives(List<Int>)

// Each of a cause's cards has a copy of its marks, so they share one list of headings.
pub type Recurrence = once | repeated | shared_root(color: Text, spread: Frozen<Spread>)

pub data Marks { is_best: Bool = false, recurrence: Recurrence = :once, has_star: Bool = false }

// Tracing goes by the headings that a root drives, and not by those that it's written under.
spec fn earns_diamond(cause: Cause, findings: Findings?) -> Bool {
  if findings is some(traced) {
    traced.root_of(cause.index) is some(root) and not root.is_circle and root.headings.size >= 2
  } else {
    not cause.has_deeper_cause and cause.headings.size >= 2
  }
}

spec fn earns_star(cause: Cause, findings: Findings?) -> Bool {
  findings is some(traced) and traced.root_of(cause.index) is some(root) and root.is_first
}

// These are the marks that `cause` has earned, among `all`.
pub spec fn are_earned(
  marks: Marks,
  cause: Cause,
  all: [Cause],
  top: Int,
  findings: Findings?,
) -> Bool {
  marks.is_best == (cause.votes() > 0 and all.count(other => other.votes() > cause.votes()) < top)
    and (marks.recurrence is :shared_root(_, _)) == earns_diamond(cause, findings)
    and (marks.recurrence is :repeated) == (cause.recurs() and not earns_diamond(cause, findings))
    and marks.has_star == earns_star(cause, findings)
}

spec fn shared_roots_in(all: [Cause], findings: Findings?) -> Int {
  all.count(cause => earns_diamond(cause, findings))
}

// Returns none unless the cause is a root that several headings share.
fn spread_of(cause: Cause, findings: Findings?) -> Spread? {
  if findings is some(traced) {
    root = try traced.root_of(cause.index)
    if root.is_circle or root.headings.size < 2 { return none }

    :drives(root.headings)
  } else {
    if cause.has_deeper_cause or cause.headings.size < 2 { return none }

    :written_under(cause.headings_in_order())
  }
}

// Returns the marks of each cause, in the same order. Only a traced picture has `findings`.
pub fn assign(all: [Cause], top: Top, findings: Findings?) -> List<Marks> {
  claim result.size == all.size
  claim every i, cause in all { are_earned(result[i], cause, all, top, findings) }

  // Two shared roots have the same color only if they're six or more apart in turn.
  claim every j in 0..all.size {
    every i in 0..j {
      if result[i].recurrence is :shared_root(color, _)
          and result[j].recurrence is :shared_root(other, _)
          and color == other {
        shared_roots_in(all[i..j], findings) >= 6
      }
    }
  }

  best = ranking.in_top(all.map(cause => cause.votes()), top)
  var marks = List<Marks>(), roots = 0
  for index, cause in all {
    invariant marks.size == index and roots == shared_roots_in(all[..index], findings)
    invariant every i in 0..index { are_earned(marks[i], all[i], all, top, findings) }
    invariant every i in 0..index {
      if marks[i].recurrence is :shared_root(color, _) {
        color == root_colors[shared_roots_in(all[..i], findings) % 6]
      }
    }

    var recurrence: Recurrence = if cause.recurs() { :repeated } else { :once }
    if spread_of(cause, findings) is some(spread) {
      recurrence = :shared_root(root_colors[roots % root_colors.size], Frozen.of(spread))
      roots += 1
    }

    has_star =
      findings is some(traced) and traced.root_of(cause.index) is some(root) and root.is_first
    marks.push(Marks { is_best: best[index], recurrence, has_star })
  }

  marks
}

pub fn Marks.draw_shape(self, corners: [Point]) -> Html {
  fill = if @is_best { best_fill } else { paper }
  (stroke, thickness, dashes) = match @recurrence {
    :once => (if @is_best { "#b98900" } else { "#9db4c6" }, 1, "none")
    :repeated => (repeated_color, 2, "5 4")
    :shared_root(color, _) => (color[..], 3, "none")
  }

  """
    <polygon points="{canvas.point_list(corners)}" fill="{fill}" stroke="{stroke}" stroke-width="{thickness}" stroke-dasharray="{dashes}"/>

    """
}

// From its middle, clockwise from the top.
const star_corners = [
  (0.0, -9.0),
  (2.25, -2.5),
  (9.0, -2.25),
  (3.5, 1.75),
  (5.5, 8.0),
  (0.0, 4.25),
  (-5.5, 8.0),
  (-3.5, 1.75),
  (-9.0, -2.25),
  (-2.25, -2.5),
]

pub fn Marks.draw_star(self, middle: Point) -> Html {
  if not @has_star { return "" }

  corners = star_corners.map(((x, y)) => Point { x: middle.x + x, y: middle.y + y })
  "<polygon class=\"star\" points=\"{canvas.point_list(corners)}\" fill=\"{star_color}\"/>\n"
}

pub fn Marks.badge_width(self, number: Int) -> Int {
  digits = figure_font.line("{number}").width
  if @recurrence is :shared_root(_, _) {
    max(digits + 14, 2 * diamond_radius)
  } else {
    max(digits + 6, 2 * pill_radius)
  }
}

// A shared root's number is in a diamond. `left` is the middle of the badge's left edge.
pub fn Marks.draw_badge(self, number: Int, left: Point) -> Html {
  width = @badge_width(number)
  (x, y) = (left.x + F64(width) / 2.0, left.y)
  (fill, color) = match @recurrence {
    :once => (if @is_best { "#fff3cc" } else { "#e2ebf2" }, ink)
    :repeated => (repeated_color, paper)
    :shared_root(color, _) => (color[..], paper)
  }

  shape: Html = if @recurrence is :shared_root(_, _) {
    r = diamond_radius
    "<path d=\"M{left.x},{y} l{r},-{r} h{width - 2 * r} l{r},{r} l-{r},{r} h{2 * r - width}Z\" fill=\"{fill}\"/>"
  } else {
    r = pill_radius
    "<rect x=\"{left.x}\" y=\"{y - F64(r)}\" width=\"{width}\" height=\"{2 * r}\" rx=\"{r}\" fill=\"{fill}\"/>"
  }

  "{shape}\n{canvas.centered_text(figure_font.line("{number}"), figure_font, Point { x, y }, color)}"
}
