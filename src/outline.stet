// Builds the tree of a meeting's notes: the problem on the first line, and then headings and
// causes, each indented under what it explains.
import ./mistakes { BadLine, Mistake }
import ./notation { NoteLine, Number, Wording }

part proofs/outline

// One bone of the fish: the problem at depth 0, a heading at depth 1, or a cause in one place.
pub data Entry {
  text: Text,
  key: Text,  // Equal for texts that name the same thing.
  depth: Int,
  heading: Int,             // The position of the heading that it's under, or is.
  voters: List<Text> = [],  // The keys of the names beside it, which may repeat.
  number: Number? = none,   // The one that's written on any of its lines.
  // The positions of the entries that explain it, all later than its own.
  children: List<Int> = [],
}

pub fn Entry.is_heading(self) -> Bool { @depth == 1 }

pub fn Entry.is_cause(self) -> Bool { @depth >= 2 }

// An entry that later lines may still be indented under.
data OpenEntry { indent: Text, position: Int }

type Reader {
  entries: List<Entry> = [],
  open: List<OpenEntry> = [],                // From a heading down to the latest line.
  positions: Map<(Int, Text), Int> = Map(),  // By the parent's position and the key.
  numbers: Map<Text, Number> = Map(),        // Those written so far, by their causes' keys.
  owners: Map<Number, Text> = Map(),         // The same, the other way around.
}
  claim @entries.size == 0 or is_tree(@entries)
  claim every entry in @open { 1 <= entry.position < @entries.size }
  claim every j, inner in @open {
    every outer in @open[..j] { outer.indent.size < inner.indent.size }
  }
  claim every (parent, key), child in @positions {
    0 <= parent < @entries.size
      and @entries[parent].children.has(child)
      and @entries[child].key == key
  }
  claim every parent, entry in @entries {
    every child in entry.children { @positions.has((parent, @entries[child].key)) }
  }
  claim every entry in @entries {
    if entry.number is some(number) {
      entry.depth >= 2 and @numbers.get(entry.key) == number and @owners.get(number) == entry.key
    }
  }

// The entry at `child` comes after its parent, one level deeper, and under the same heading.
spec fn descends(entries: [Entry], parent: Int, child: Int) -> Bool {
  0 <= parent < child < entries.size
    and entries[child].depth == entries[parent].depth + 1
    and entries[child].heading == if parent == 0 { child } else { entries[parent].heading }
}

spec fn has_one_parent(entries: [Entry], child: Int) -> Bool {
  (any parent in 0..child { entries[parent].children.has(child) }) and every a, first in entries {
    every b, second in entries {
      a == b or not (first.children.has(child) and second.children.has(child))
    }
  }
}

// They're in the order that they were first written, and no two name the same thing.
spec fn are_distinct(entries: [Entry], children: [Int]) -> Bool {
  every j, later in children {
    every earlier in children[..j] {
      earlier < later and entries[earlier].key != entries[later].key
    }
  }
}

// The problem is the root, and every other entry explains exactly one entry before it.
pub spec fn is_tree(entries: [Entry]) -> Bool {
  entries.size > 0
    and entries[0].depth == 0
    and (every child in 1..entries.size {
      entries[child].depth >= 1 and has_one_parent(entries, child)
    })
    and (every parent, entry in entries {
      every child in entry.children { descends(entries, parent, child) }
    })
    and (every entry in entries { are_distinct(entries, entry.children) })
}

// Numbers are written only on causes, with no two on one cause, and none on two causes.
pub spec fn numbers_agree(entries: [Entry]) -> Bool {
  every entry in entries {
    if entry.number is not none {
      entry.depth >= 2 and every other in entries {
        other.number is none or (other.number == entry.number) == (other.key == entry.key)
      }
    }
  }
}

// Returns none for a blank line, a comment or a mistake.
spec fn line_in(bytes: [u8]) -> NoteLine? {
  if bytes.size > Size.max_items() { return none }  // No input is that long.
  source = try bytes.utf8()
  if notation.parse_line(source) returns line { line } else { none }
}

spec fn rows_of(input: [u8]) -> [[u8]] { (input.strip_prefix("\u{feff}") else input).parts('\n') }

// Returns none for a mistake.
spec fn wording_in(line: NoteLine, depth: Int) -> Wording? {
  opaque
  if depth < 2 { return line.as_title() }
  if line.as_cause() returns wording { wording } else { none }
}

// The entry names the same thing as the line, and has any number that's written on it.
spec fn holds(entry: Entry, line: NoteLine) -> Bool {
  wording_in(line, entry.depth) is some(wording)
    and entry.key == wording.key
    and (wording.number is none or entry.number == wording.number)
}

spec fn has_words_of(entry: Entry, line: NoteLine) -> Bool {
  wording_in(line, entry.depth) is some(wording) and entry.text == wording.text
}

spec fn has_number_of(entry: Entry, line: NoteLine) -> Bool {
  wording_in(line, entry.depth) is some(wording) and entry.number == wording.number
}

// A line explains the nearest one above it that's indented less, or else the problem.
spec fn explains(lines: [NoteLine], at: Int, above: Int) -> Bool {
  0 <= above < at < lines.size
    and (above == 0 or lines[above].indent.size < lines[at].indent.size)
    and every between in above + 1..at { lines[between].indent.size >= lines[at].indent.size }
}

// For each line, the position of its entry.
spec data Placement { positions: List<Int> }

// Each line has an entry that holds it, under the entry of the line that it explains.
spec fn holds_every_line(entries: [Entry], lines: [NoteLine], positions: [Int]) -> Bool {
  positions.size == lines.size
    and (every at, position in positions {
      0 <= position < entries.size
        and (position == 0) == (at == 0)
        and holds(entries[position], lines[at])
    })
    and every at in 1..lines.size {
      every above in 0..at {
        if explains(lines, at, above) { entries[positions[above]].children.has(positions[at]) }
      }
    }
}

// Each entry has the words of its first line, no number but one from its lines, and the voters of
// all of its lines and no others.
spec fn adds_nothing(entries: [Entry], lines: [NoteLine], positions: [Int]) -> Bool {
  positions.size == lines.size
    and (every position, entry in entries {
      any at, line in lines {
        positions[at] == position
          and not positions[..at].has(position)
          and has_words_of(entry, line)
      }
    })
    and (every position, entry in entries {
      any at, line in lines { positions[at] == position and has_number_of(entry, line) }
    })
    and every position, entry in entries {
      every voter: Text {
        entry.voters.has(voter)
          == any at, line in lines { positions[at] == position and line.voters.has(voter) }
      }
    }
}

// Returns the entries in the order that they're first written, so the problem is at position 0.
pub fn parse(input: [u8]) -> List<Entry> {
  claim if succeeds { is_tree(result) }
  claim if succeeds { numbers_agree(result) }
  claim if succeeds {
    lines = rows_of(input).filter_map(line_in)
    any placed: Placement {
      holds_every_line(result, lines, placed.positions)
        and adds_nothing(result, lines, placed.positions)
    }
  }

  var reader = Reader {}, line_number = 0
  spec rows = rows_of(input)
  spec var placed = Placement { positions: [] }
  for bytes in (input.strip_prefix("\u{feff}") else input).split('\n') {
    invariant 0 <= line_number <= rows.size and _rest.remaining() == rows[line_number..]

    // The entries hold the lines so far, and the open ones are those that a line may still explain.
    invariant has_read(reader, rows[..line_number].filter_map(line_in), placed.positions)

    spec before = reader
    spec lines = rows[..line_number].filter_map(line_in)
    line_number += 1
    reader.read(bytes) catch mistake { fail BadLine { line_number, mistake } }
    proof reading(before, lines, placed.positions, line_in(bytes), reader)
    spec placed = Placement { positions: placed.positions + position_of(line_in(bytes), reader) }
  }

  if reader.entries.is_empty() { fail BadLine { line_number: 1, mistake: :no_problem } }

  reader.entries
}

fn Reader.read(edit self, bytes: [u8]) {
  claim if succeeds { is_step(old self, line_in(bytes), self) }

  source = bytes.utf8() else fail Mistake.not_utf8
  line = notation.parse_line(source) else return
  if @entries.is_empty() {
    if not line.voters.is_empty() { fail Mistake.misplaced_votes }

    problem = line.as_title()

    // The claims read the first line as a title too.
    prove wording_in(line, 0) == problem
    @entries.push(Entry { text: problem.text, key: problem.key, depth: 0, heading: 0 })
    return
  }

  parent = @parent_at(line.indent)
  if parent == 0 and not line.voters.is_empty() { fail Mistake.misplaced_votes }

  position = @add_line(parent, line)
  @open.push(OpenEntry { indent: line.indent, position })
}

// Returns the position of the line's entry.
fn Reader.add_line(edit self, parent: Int, line: NoteLine) -> Int {
  proved require 0 <= parent < @entries.size
  claim @open == old @open
  claim if succeeds {
    result >= 1
      and adds(old @entries, line, result, @entries)
      and @entries[parent].children.has(result)
  }

  wording = if parent == 0 { line.as_title() } else { line.as_cause() }
  prove wording_in(line, @entries[parent].depth + 1) == wording
  position = @find_or_add(parent, wording)
  prove wording_in(line, @entries[position].depth) == wording
  if wording.number is some(number) { @write_number(position, number) }
  @entries[position].voters.extend(line.voters)
  position
}

// Closes the entries that a line with this indentation isn't under, and returns the one it
// explains.
fn Reader.parent_at(edit self, indent: Str) -> Int {
  claim if succeeds { result == 0 or 1 <= result < @entries.size }

  latest = @open.last() else return 0
  if indent.size > latest.indent.size and indent.starts_with(latest.indent) {
    return latest.position
  }

  sibling = @open.find_where(entry => entry.indent == indent) else fail Mistake.bad_indent
  @open.truncate(sibling)
  @open.last()?.position else 0
}

// A meeting often goes back to an earlier heading or cause, and then adds to the same bone.
fn Reader.find_or_add(edit self, parent: Int, wording: Wording) -> Int {
  proved require 0 <= parent < @entries.size
  claim 1 <= result < @entries.size

  Wording { text, key, .. } = wording
  if @positions.get((parent, key)) is some(known) { return known }

  position = @entries.size
  heading = if parent == 0 { position } else { @entries[parent].heading }
  @entries.push(Entry { text, key, depth: @entries[parent].depth + 1, heading })
  @entries[parent].children.push(position)
  @positions[(parent, key)] = position
  position
}

// A cause has one number, which no other cause has, so a line can't overrule an earlier one.
fn Reader.write_number(edit self, position: Int, number: Number) {
  proved require 0 <= position < @entries.size and @entries[position].depth >= 2

  key = @entries[position].key
  if @numbers.get(key) is some(known) and known != number { fail Mistake.second_number }
  if @owners.get(number) is some(owner) and owner != key { fail Mistake.number_taken }

  @numbers[key] = number
  @owners[number] = key
  @entries[position].number = number
}
