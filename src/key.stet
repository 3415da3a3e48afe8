// The key below the fish, which explains each highlight and lists the causes that have it.
import markup
import ./canvas { Point, ink, paper }
import ./causes { Cause }
import ./direction
import ./lettering { Font, Paragraph }
import ./marks { Marks }
import ./outline { Entry }
import ./tracing { Findings }

const text_width = 320  // A column is wider if a word needs that.

// From a column's left edge to the middle of its badges, and to the start of its words.
const badge_middle = 20.0
const words_left = 52

// Every column ends with this gap, so the last one's is also the panel's padding on the right.
const column_gap = 28

// The panel's padding on its other sides. On the left, a long number's badge reaches into it.
pub const padding = 20

const title_font = Font { size: 16, is_bold: true }
const cause_font = Font { size: 14 }
const detail_font = Font { size: 12 }

data Row { cause: Cause, marks: Marks, detail: Text }

data Column { title: Text, sample: Marks, rows: List<Row> }

// The columns, with their top left corner at the origin.
pub data Key { html: Html, width: Int, height: Int }

// `all_marks` has an item for each cause in `all`. A highlight that no cause has is left out.
pub fn draw(entries: [Entry], all: [Cause], all_marks: [Marks], findings: Findings?) -> Key {
  var key = Key { html: "", width: 0, height: 0 }
  for column in columns(entries, all, all_marks, findings) {
    if column.rows.is_empty() { continue }

    (html, width, height) = column.draw(F64(key.width))
    key.html.add(html)
    key.width += width
    key.height = max(key.height, height)
  }

  key
}

// Puts the columns' top left corner at this place on the page, with a panel around them.
pub fn Key.on_panel(self, left: Int, top: Int) -> Html {
  """
    <g id="key" transform="translate({left} {top})">
    <rect x="{-padding}" y="{-padding}" width="{padding + @width}" height="{@height + 2 * padding}" rx="12" fill="{paper}" stroke="#d3e0ea"/>
    {@html}</g>

    """
}

fn columns(
  entries: [Entry],
  all: [Cause],
  all_marks: [Marks],
  findings: Findings?,
) -> List<Column> {
  var best = List<Row>(), roots = List<Row>(), repeats = List<Row>()
  for cause in causes.by_support(all) {
    row = Row { cause, marks: all_marks[cause.index], detail: "" }
    if row.marks.is_best {
      best.push(Row { ..row, detail: cause.votes().with_noun("vote", "votes") })
    }

    match row.marks.recurrence {
      :once => {}
      :repeated => {
        headings = listed(cause.headings_in_order(), entries)
        repeats.push(Row { ..row, detail: "{cause.places} places, under {headings}" })
      }
      :shared_root(_, :written_under(headings)) => {
        roots.push(Row { ..row, detail: "Under {listed(headings, entries)}" })
      }
      :shared_root(_, :drives(headings)) => {
        roots.push(Row { ..row, detail: "Drives {listed(headings, entries)}" })
      }
    }
  }

  first = if findings is some(traced) { rows_to_fix(traced, all, all_marks) } else { [] }
  [
    Column { title: "Fix first", sample: Marks { has_star: true }, rows: first },
    Column { title: "Best supported", sample: Marks { is_best: true }, rows: best },
    Column {
      title: "Root causes under several headings",
      sample: Marks { recurrence: :shared_root(ink, Frozen.of(:drives([]))) },
      rows: roots,
    },
    Column {
      title: "Other causes that recur",
      sample: Marks { recurrence: :repeated },
      rows: repeats,
    },
  ]
}

// A circle has a row for each of its causes, and they read on from one to the next.
fn rows_to_fix(findings: Findings, all: [Cause], all_marks: [Marks]) -> List<Row> {
  var rows = List<Row>()
  for root in findings.roots {
    if not root.is_first { continue }

    kind = if root.is_circle { "circle · " } else { "" }
    summary = "Rank {root.rank} · {kind}{root.backers.with_noun("backer", "backers")}"
    for at, member in root.members {
      detail = if at + 1 < root.members.size { "in a circle with" } else { summary }
      rows.push(Row { cause: all[member], marks: all_marks[member], detail })
    }
  }

  rows
}

fn listed(headings: [Int], entries: [Entry]) -> Text {
  headings.map(heading => direction.marked(entries[heading].text)).join(" · ")
}

// Returns its width and its height too.
fn Column.draw(self, left: F64) -> (Html, Int, Int) {
  words_x = left + F64(words_left)
  sample = [(0.0, 0.0), (28.0, 0.0), (38.0, 20.0), (10.0, 20.0)]
  var html = @sample.draw_shape(sample.map(((x, y)) => Point { x: left + x, y })), bottom = 24
  html.add(@sample.draw_star(Point { x: left + 19.0, y: 10.0 }))
  html.add(canvas.text(title_font.line(@title), title_font, Point { x: words_x, y: 10.0 }, ink))

  // Thousands of roots can drive the same long list of headings, so a detail is only wrapped once.
  var details = Map<Text, Paragraph>(), widest = text_width
  for row in @rows {
    top = bottom + 12
    badge_left = left + badge_middle - F64(row.marks.badge_width(row.cause.number)) / 2.0
    html.add(row.marks.draw_badge(row.cause.number, Point { x: badge_left, y: F64(top + 14) }))
    bottom = top
    detail = details.get_or_insert_by(row.detail, () => detail_font.wrap(row.detail, text_width))
    for (words, color) in [
      (cause_font.wrap(row.cause.text, text_width), ink),
      (detail, "#4c657c"),
    ] {
      start = Point { x: words_x, y: F64(bottom) + F64(words.height()) / 2.0 }
      html.add(canvas.paragraph(words, start, 0.0, color))
      bottom += words.height()
      widest = max(widest, words.width())
    }
  }

  (html, words_left + widest + column_gap, bottom)
}
