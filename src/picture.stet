// Puts the whole SVG together.
import markup
import ./anatomy { Head }
import ./canvas { Point, ink }
import ./cards { Card }
import ./causes { Cause }
import ./key
import ./layout
import ./marks
import ./outline { Entry }
import ./packing { Piece }
import ./ranking { Top }
import ./tracing { Findings }

const margin = 36

data Bounds { left: Int, right: Int, top: Int, bottom: Int }

// The card is made from this entry's own words, and has the number, the votes and the marks of the
// cause that the entry lists.
spec fn is_card_of(
  card: Card,
  entry: Entry,
  by_key: Map<Text, Cause>,
  top: Int,
  findings: Findings?,
) -> Bool {
  match card {
    :heading(_) => entry.depth == 1 and card == cards.for_heading(entry.text)
    :cause(_, tags) => entry.depth >= 2
      and by_key.get(entry.key) is some(cause)
      and card == cards.for_cause(entry.text, entry.depth, cause, tags.marks)
      and cards.are_tags_of(tags, cause)
      and marks.are_earned(tags.marks, cause, by_key.values(), top, findings)
  }
}

// A traced picture also shows the roots that tracing finds.
pub fn draw(entries: [Entry], top: Top, is_traced: Bool = false) -> Text {
  proved require outline.is_tree(entries), outline.numbers_agree(entries)

  // The findings are those for these same entries, and this same `top`.
  spec expected = if is_traced {
    some(tracing.find_roots(entries, causes.gather(entries), top))
  } else {
    none
  }

  claim before Card.draw(card, bone, _) {
    is_card_of(card, entries[bone], causes.gather(entries), top, expected)
  }

  // Nothing that was laid out is passed over.
  claim every bone in 1..entries.size {
    any Card.draw(_, drawn, _) returned _ { drawn == bone }
  }

  claim every bone in 1..entries.size {
    any draw_line(piece, _) returned _ { piece.bone == bone }
  }

  claim key.draw called
  claim before key.draw(_, listed, listed_marks, _) {
    identical(listed, causes.gather(entries).values()) and every cause in listed {
      marks.are_earned(listed_marks[cause.index], cause, listed, top, expected)
    }
  }

  by_key = causes.gather(entries)
  all = by_key.values()
  findings: Findings? = if is_traced { tracing.find_roots(entries, by_key, top) } else { none }
  all_marks = marks.assign(all, top, findings)
  entry_cards: List<Card?> = entries.map(entry => match entry.depth {
    0 => none
    1 => cards.for_heading(entry.text)
    else => {
      cause = by_key[entry.key]
      cards.for_cause(entry.text, entry.depth, cause, all_marks[cause.index])
    }
  })

  pieces = layout.lay_out(entries, entry_cards.map(card => card?.extent() else anatomy.tail_extent))
  head = Head(entries[0].text)

  // Cards go on top, to hide the ends of the lines.
  var lines: Html = "", labels: Html = ""
  for at, piece in pieces {
    invariant every done in pieces[..at] {
      if done.role is :line(_) {
        any draw_line(drawn, _) returned _ { drawn.bone == done.bone }
      } else {
        done.bone == 0 or any Card.draw(_, drawn, _) returned _ { drawn == done.bone }
      }
    }

    if piece.role is :line(_) {
      lines.add(draw_line(piece, entries[piece.bone].depth))
    } else if entry_cards[piece.bone] is some(card) {
      labels.add(card.draw(piece.bone, piece.area))
    } else {
      labels.add(anatomy.draw_tail(piece.area))
    }
  }

  var body: Html = "{lines}{labels}{head.draw()}", bounds = bounds_of(pieces, head)
  add_key(key.draw(entries, all, all_marks, findings), edit body, edit bounds)
  document(entries[0].text, bounds, body)
}

// Centers the key on a panel below the fish, and widens the page if the key needs that.
fn add_key(legend: key.Key, edit body: Html, edit bounds: Bounds) {
  if legend.width == 0 { return }

  left = (bounds.left + bounds.right - legend.width) / 2
  top = bounds.bottom + margin + key.padding
  body.add(legend.on_panel(left, top))
  bounds.left = min(bounds.left, left - key.padding)
  bounds.right = max(bounds.right, left + legend.width)
  bounds.bottom = top + legend.height + key.padding
}

fn draw_line(piece: Piece, depth: Int) -> Html {
  from = canvas.on_page(piece.area.x0, piece.area.y0)
  to = canvas.on_page(piece.area.x1, piece.area.y1)
  thickness = match depth {
    0 => 10.0
    1 => 6.0
    2 => 3.5
    3 => 2.5
    else => 1.0 + 0.75 / F64(depth - 3)  // Ever thinner, but never less than a pixel.
  }

  """
    <line id="bone-{piece.bone}" x1="{from.x}" y1="{from.y}" x2="{to.x}" y2="{to.y}" stroke="{ink}" stroke-width="{thickness}"/>

    """
}

fn bounds_of(pieces: [Piece], head: Head) -> Bounds {
  var bounds = Bounds {
    left: head.gill(),
    right: head.length,
    top: -head.half_height,
    bottom: head.half_height,
  }

  for corner in pieces.flat_map(piece => canvas.corners(piece.area)) {
    bounds.left = min(bounds.left, pixel(corner.x))
    bounds.top = min(bounds.top, pixel(corner.y))
    bounds.bottom = max(bounds.bottom, pixel(corner.y))
  }

  bounds
}

fn pixel(position: F64) -> Int {
  position.floor().to_int() else panic("a position came from an Int")
}

fn document(title: Str, bounds: Bounds, body: Html) -> Text {
  (x, y) = (bounds.left - margin, bounds.top - margin)
  (width, height) = (bounds.right + margin - x, bounds.bottom + margin - y)
  svg: Html = """
    <svg xmlns="http://www.w3.org/2000/svg" width="{width}" height="{height}" viewBox="{x} {y} {width} {height}" font-family="Helvetica, Arial, 'Liberation Sans', sans-serif" stroke-linecap="round" stroke-linejoin="round">
    <title>{title}</title>
    <rect x="{x}" y="{y}" width="{width}" height="{height}" fill="#f1f7fa"/>
    {body}</svg>

    """
  svg.xml()
}
