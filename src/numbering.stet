// Gives each cause its reference number.
import ./outline { Entry }

pub spec fn lists(entry: Entry, key: Text) -> Bool { entry.depth >= 2 and entry.key == key }

spec fn has_written_number(entries: [Entry], key: Text) -> Bool {
  any entry in entries { entry.key == key and entry.number is not none }
}

// The entry is the first place of a cause that has no written number anywhere.
spec fn needs_a_number(entries: [Entry], at: Int) -> Bool {
  0 <= at < entries.size
    and entries[at].depth >= 2
    and not has_written_number(entries, entries[at].key)
    and every earlier in entries[..at] { not lists(earlier, entries[at].key) }
}

// Among the first `count` entries, the causes that need a number have them in the order written.
spec fn are_in_turn(numbers: Map<Text, Int>, entries: [Entry], count: Int) -> Bool {
  every later in 0..count {
    every earlier in 0..later {
      if needs_a_number(entries, earlier) and needs_a_number(entries, later) {
        numbers.get(entries[earlier].key) is some(low)
          and numbers.get(entries[later].key) is some(high)
          and low < high
      }
    }
  }
}

pub spec fn are_distinct(numbers: Map<Text, Int>) -> Bool {
  every key, number in numbers {
    number >= 1 and every other_key, other in numbers { (number == other) == (key == other_key) }
  }
}

spec fn is_in_use(numbers: Map<Text, Int>, number: Int) -> Bool {
  any _, other in numbers { other == number }
}

spec fn fills_up_to(numbers: Map<Text, Int>, end: Int) -> Bool {
  every number in 1..end { is_in_use(numbers, number) }
}

// Returns the numbers by their causes' keys. A cause keeps one that's written on it, and the others
// take the lowest that are left, in the order that they're first listed.
pub fn assign(entries: [Entry]) -> Map<Text, Int> {
  proved require outline.numbers_agree(entries)
  claim every key: Text {
    result.has(key) == any entry in entries { lists(entry, key) }
  }

  claim every entry in entries {
    if entry.number is some(written) { result.get(entry.key) == Int(written) }
  }

  claim are_distinct(result)
  claim are_in_turn(result, entries, entries.size)

  // Only a written number can leave a gap below it.
  claim every key, number in result {
    has_written_number(entries, key) or fills_up_to(result, number)
  }

  var numbers = written_numbers(entries), next = 1
  spec written = numbers
  taken = Set.of(numbers.values())
  for at, entry in entries {
    invariant every key: Text {
      numbers.has(key) == (written.has(key) or any seen in entries[..at] { lists(seen, key) })
    }

    invariant every key, number in written { numbers.get(key) == number }
    invariant next >= 1 and are_distinct(numbers) and fills_up_to(numbers, next)
    invariant every key, number in numbers { written.has(key) or number < next }
    invariant are_in_turn(numbers, entries, at)

    if not entry.is_cause() or numbers.has(entry.key) { continue }

    spec start = next
    while taken.has(next) {
      invariant next >= start and fills_up_to(numbers, next)

      next += 1
    }

    numbers[entry.key] = next
    next += 1
  }

  numbers
}

fn written_numbers(entries: [Entry]) -> Map<Text, Int> {
  proved require outline.numbers_agree(entries)
  claim every entry in entries {
    if entry.number is some(written) { result.get(entry.key) == Int(written) }
  }

  claim every key, number in result {
    any entry in entries {
      entry.key == key and entry.number is some(written) and written == number
    }
  }

  var numbers = Map<Text, Int>()
  for entry in entries {
    if entry.number is some(written) { numbers[entry.key] = written }
  }

  numbers
}
