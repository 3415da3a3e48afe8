import ./model
import ./samples {
  Meeting, Mention, SmallTop, long_meeting, notes_from, short_meeting, sparse_meeting,
}

// Says all that's known of each root but its numbers, in the roots' order.
fn described(notes: Str, top: Top = 3) -> List<Text> {
  entries = outline.parse(notes)
  by_key = causes.gather(entries)
  keys = by_key.keys()
  find_roots(entries, by_key, top).roots.map(root => {
    names = root.members.map(member => keys[member]).sorted().join("+")
    headings = root.headings.map(heading => entries[heading].text).join("")
    kind = if root.is_circle { " circle" } else { "" }
    "{root.rank}{if root.is_first { "*" } else { "" }} {names}{kind} {root.backers} {headings}"
  })
}

test described {
  "Late\nA"                                     => []
  "Late\nA\n x"                                 => ["1 x 0 A"]
  "Late\nA\n x [Ana]\n  y\nB\n x [Bo]"          => ["1* y 2 AB"]
  "Late\nA\n x [Ana]\n  z [Ana]\n y [ana]\n  z" => ["1* z 1 A"]
  "Late\nA\n x [Ana]\n  x"                      => ["1* x circle 1 A"]
  "Late\nA\n x [Ana]\n  y\n   x\n   z"          => ["1* z 1 A"]
  "Late\nA\n x\nB\n a [Ana]\n  y"               => ["1* y 1 B", "2 x 0 A"]
  "Late\nA\n x [Ana]\n y [Bo]\n z\nB\n y"       => ["1* y 1 AB", "1* x 1 A", "3 z 0 A"]
}

fn expect_roots_to_match_the_model(mentions: [Mention], top: Top) {
  entries = outline.parse(notes_from(mentions))
  by_key = causes.gather(entries)
  roots = find_roots(entries, by_key, top).roots
  modeled = model.roots_of(mentions, top)
  expect roots.size == modeled.size
  for at, root in roots {
    expected = modeled[at]
    expect root.members.map(member => by_key.value_at(member).number) == expected.numbers
    expect root.is_circle == expected.is_circle
    expect root.backers == expected.backers
    expect root.headings.map(heading => entries[heading].text) == expected.headings
    expect root.rank == expected.rank and root.is_first == expected.is_first
  }

  // No cause is lost.
  all = model.causes_of(mentions, 1)
  driven = roots.flat_map(root => model.driven_by(mentions, all[root.members[0]].topic))
  for index, cause in all {
    expect driven.has(cause.topic) or roots.any(root => root.members.has(index))
  }
}

test "the roots match a plain model, and no cause is lost" (
  meeting: Meeting,
  seed: u16,
  top: SmallTop,
) {
  expect_roots_to_match_the_model(short_meeting(meeting), top)
  expect_roots_to_match_the_model(sparse_meeting(seed), top)
}

test "a long meeting's roots match a plain model" {
  expect_roots_to_match_the_model(long_meeting(each(0..3)), 3)
}

// Under every line of a cause, writes the lines that are directly under it anywhere.
fn written_out_again(mentions: [Mention]) -> List<Mention> {
  mentions.flat_map(mention => {
    topic = mention.path[mention.path.size - 1]
    own_causes = mentions.filter(other => {
      mention.path.size >= 2 and model.is_place_of(other.path[..other.path.size - 1], topic)
    })

    [mention] + own_causes.map(own => {
      Mention { ..own, path: mention.path + [own.path[own.path.size - 1]] }
    })
  })
}

test "writing a cause's own causes out again changes no root's backers, headings or rank" (
  meeting: Meeting,
  seed: u16,
) {
  for mentions in [short_meeting(meeting), sparse_meeting(seed)] {
    // The numbers may change, and with them the order of roots that tie.
    expect described(notes_from(written_out_again(mentions))).sorted()
      == described(notes_from(mentions)).sorted()
  }
}

test "writing numbers changes no root's backers, headings or rank" (meeting: Meeting, seed: u16) {
  for mentions in [short_meeting(meeting), sparse_meeting(seed)] {
    // Only the order of roots that tie may change.
    expect described(notes_from(samples.with_written_numbers(mentions, seed))).sorted()
      == described(notes_from(mentions)).sorted()
  }
}
