// Why `parse` holds every line, one line at a time.
part of outline

import ../notation

// The open entries that are indented less than the line stay open, and the line's own follows them.
spec fn opens(before: [OpenEntry], line: NoteLine, after: [OpenEntry]) -> Bool {
  kept = after.size - 1
  0 <= kept <= before.size
    and (every level in 0..kept { after[level] == before[level] })
    and after[kept].indent == line.indent
    and every level, entry in before { (level < kept) == (entry.indent.size < line.indent.size) }
}

// The line's entry is at `position`, which may be new, and the other entries lose nothing.
spec fn adds(before: [Entry], line: NoteLine, position: Int, after: [Entry]) -> Bool {
  0 <= position < after.size
    and holds(after[position], line)
    and (after.size == before.size
      or (after.size == before.size + 1
        and position == before.size
        and has_words_of(after[position], line)
        and has_number_of(after[position], line)))
    and (every at, entry in before {
      after[at].key == entry.key
        and after[at].text == entry.text
        and after[at].depth == entry.depth
        and (after[at].number == entry.number
          or (at == position and entry.number is none and has_number_of(after[at], line)))
        and every child in entry.children { after[at].children.has(child) }
    })
    and every at, entry in after {
      every voter: Text {
        entry.voters.has(voter)
          == ((at < before.size and before[at].voters.has(voter))
            or (at == position and line.voters.has(voter)))
      }
    }
}

spec fn innermost(open: [OpenEntry]) -> Int {
  if open.size == 0 { 0 } else { open[open.size - 1].position }
}

spec fn is_step(before: Reader, found: NoteLine?, after: Reader) -> Bool {
  line = found else return identical(after, before)
  adds(before.entries, line, innermost(after.open), after.entries)
    and if before.entries.size == 0 {
      after.open.size == 0
    } else {
      opens(before.open, line, after.open)
        and after.entries[innermost(after.open[..after.open.size - 1])].children.has(
          innermost(after.open)
        )
    }
}

spec fn position_of(found: NoteLine?, reader: Reader) -> [Int] {
  if found is none { [] } else { [innermost(reader.open)] }
}

// Every later line is indented more.
spec fn is_open(lines: [NoteLine], at: Int) -> Bool {
  1 <= at < lines.size
    and every later in at + 1..lines.size { lines[later].indent.size > lines[at].indent.size }
}

spec fn stands_for(entry: OpenEntry, lines: [NoteLine], positions: [Int], at: Int) -> Bool {
  is_open(lines, at)
    and at < positions.size
    and entry.indent == lines[at].indent
    and entry.position == positions[at]
}

spec fn are_the_open_lines(open: [OpenEntry], lines: [NoteLine], positions: [Int]) -> Bool {
  (every entry in open {
    any at in 1..lines.size { stands_for(entry, lines, positions, at) }
  })
    and every at in 1..lines.size {
      if is_open(lines, at) {
        any entry in open { stands_for(entry, lines, positions, at) }
      }
    }
}

spec fn has_read(reader: Reader, lines: [NoteLine], positions: [Int]) -> Bool {
  opaque
  holds_every_line(reader.entries, lines, positions)
    and adds_nothing(reader.entries, lines, positions)
    and are_the_open_lines(reader.open, lines, positions)
}

proof fn reading(
  before: Reader,
  lines: [NoteLine],
  positions: [Int],
  found: NoteLine?,
  after: Reader,
) {
  require has_read(before, lines, positions), is_step(before, found, after)
  claim has_read(
    after,
    if found is some(line) { lines + [line] } else { lines },
    positions + position_of(found, after),
  )

  line = found else return
  position = innermost(after.open)
  still_adds_nothing(before.entries, lines, positions, line, position, after.entries)
  if lines.size == 0 { return }

  still_open(before.open, lines, positions, line, after.open)

  still_holds(before.entries, lines, positions, line, position, after.entries)
}

proof fn still_holds(
  before: [Entry],
  lines: [NoteLine],
  positions: [Int],
  line: NoteLine,
  position: Int,
  after: [Entry],
) {
  require holds_every_line(before, lines, positions), adds(before, line, position, after)
  require lines.size > 0, position > 0
  require every above in 0..lines.size {
    if explains(lines + [line], lines.size, above) {
      after[positions[above]].children.has(position)
    }
  }

  claim holds_every_line(after, lines + [line], positions + [position])
}

proof fn still_adds_nothing(
  before: [Entry],
  lines: [NoteLine],
  positions: [Int],
  line: NoteLine,
  position: Int,
  after: [Entry],
) {
  require adds_nothing(before, lines, positions), adds(before, line, position, after)
  require every earlier in positions { 0 <= earlier < before.size }
  claim adds_nothing(after, lines + [line], positions + [position])
}

proof fn still_open(
  before: [OpenEntry],
  lines: [NoteLine],
  positions: [Int],
  line: NoteLine,
  after: [OpenEntry],
) {
  require lines.size > 0, positions.size == lines.size
  require are_the_open_lines(before, lines, positions), opens(before, line, after)
  claim are_the_open_lines(after, lines + [line], positions + [innermost(after)])
}
