import ./packing { Area }
import ./samples { Meeting, notes_of }

fn area_of(pieces: [Piece], bone: Int, is_card: Bool) -> Area {
  found = pieces.filter(piece => piece.bone == bone and (piece.role is :card) == is_card)
  expect found.size == 1
  found[0].area
}

// Returns 0 if they touch.
fn distance(a: Area, b: Area) -> Int {
  max(max(max(a.x0 - b.x1, b.x0 - a.x1), max(a.y0 - b.y1, b.y0 - a.y1)), 0)
}

test "every bone has its card, and touches only its parent and its children" (
  meeting: Meeting,
  seed: u8,
) {
  entries = outline.parse(notes_of(meeting))
  extents = List.filled_by(entries.size, n => {
    Extent { width: 2 * (1 + (n + 1) * seed % 97), height: 2 * (1 + (n + 3) * seed % 41) }
  })

  pieces = lay_out(entries, extents)
  expect pieces.size == 2 * entries.size
  lines = List.filled_by(entries.size, bone => area_of(pieces, bone, false))
  cards = List.filled_by(entries.size, bone => area_of(pieces, bone, true))
  for a, entry in entries {
    expect (cards[a].x1 - cards[a].x0, cards[a].y1 - cards[a].y0)
      == (extents[a].width, extents[a].height)
    expect (lines[a].x0 == lines[a].x1, lines[a].y0 == lines[a].y1)
      == (entry.depth % 2 == 1, entry.depth % 2 == 0)
    expect distance(lines[a], cards[a]) == 0
    for b in 0..a {
      expect distance(cards[a], cards[b]) >= 16
      expect distance(cards[a], lines[b]) >= 16 and distance(lines[a], cards[b]) >= 16
      between = distance(lines[a], lines[b])
      expect if entries[b].children.has(a) { between == 0 } else { between >= 16 }
    }
  }
}

test "two headings go on opposite sides, and take their causes with them" {
  entries = outline.parse("Late\nA\n b\n  c\nD\n e\n  f")
  pieces = lay_out(entries, entries.map(_ => Extent { width: 80, height: 20 }))
  expect [1, 2, 3, 4, 5, 6].map(bone => area_of(pieces, bone, true).y0.sign())
    == [1, 1, 1, -1, -1, -1]
}

test "the sides are chosen for the ribs as they are, and in their order" {
  entries = outline.parse("Late\nA\nB\nC\nD")
  pieces = lay_out(entries, [60, 400, 60, 60, 60].map(width => Extent { width, height: 30 }))
  expect [1, 2, 3, 4].map(bone => area_of(pieces, bone, true).y0.sign()) == [1, -1, -1, -1]
}
