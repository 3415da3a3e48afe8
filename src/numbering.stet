// Gives each cause its reference number.
import ./outline { Entry }

pub spec fn lists(entry: Entry, key: Text) -> Bool { entry.depth >= 2 and entry.key == key }

spec fn has_written_number(entries: [Entry], key: Text) -> Bool {
  any entry in entries { entry.key == key and entry.number is not none }
}

// The entry is the first place of a cause that has no written number anywhere.
spec fn needs_a_number(entries: [Entry], at: Int) -> Bool {
  0 <= at < entries.size
    and entries[at].depth >= 2
    and not has_written_number(entries, entries[at].key)
    and every earlier in entries[..at] { not lists(earlier, entries[at].key) }
}

// Returns the numbers by their causes' keys. A cause keeps one that's written on it, and the others
// take the lowest that are left, in the order that they're first listed.
pub fn assign(entries: [Entry]) -> Map<Text, Int> {
  proved require outline.numbers_agree(entries)
  claim every key: Text {
    result.has(key) == any entry in entries { lists(entry, key) }
  }

  claim every entry in entries {
    if entry.number is some(written) { result.get(entry.key) == Int(written) }
  }

  claim every key, number in result {
    number >= 1 and every other_key, other in result { (number == other) == (key == other_key) }
  }

  claim every later in 0..entries.size {
    every earlier in 0..later {
      if needs_a_number(entries, earlier) and needs_a_number(entries, later) {
        result[entries[earlier].key] < result[entries[later].key]
      }
    }
  }

  // Only a written number can leave a gap below it.
  claim every key, number in result {
    has_written_number(entries, key) or every lower in 1..number {
      any _, other in result { other == lower }
    }
  }

  var numbers = Map<Text, Int>(), taken = Set<Int>()
  for entry in entries {
    written = entry.number else continue
    numbers[entry.key] = written
    taken.add(written)
  }

  var next = 1
  for entry in entries {
    if entry.depth < 2 or numbers.has(entry.key) { continue }

    while taken.has(next) { next += 1 }
    numbers[entry.key] = next
    next += 1
  }

  numbers
}
