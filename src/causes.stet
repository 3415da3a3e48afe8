// Gathers the places where a cause is listed into one record, with one number and one set of votes.
import ./numbering { lists }
import ./outline { Entry }

pub data Cause {
  index: Int,  // Its position among all the causes, which are in order of number.
  number: Int,
  text: Text = "",  // As it was first written.
  voters: Set<Text> = Set(),
  headings: Set<Int> = Set(),  // Their positions in the outline.
  places: Int = 0,
  has_deeper_cause: Bool = false,  // In any of its places.
}

pub fn Cause.votes(self) -> Int { @voters.size }

pub fn Cause.recurs(self) -> Bool { @places > 1 }

pub fn Cause.headings_in_order(self) -> List<Int> { @headings.keys().sorted() }

// The most votes come first, and ties keep their order.
pub fn by_support(all: [Cause]) -> List<Cause> { all.sorted_by(cause => -cause.votes()) }

spec fn is_never_explained(entries: [Entry], key: Text) -> Bool {
  every entry in entries {
    if lists(entry, key) { entry.children.size == 0 }
  }
}

spec fn is_under_several_headings(entries: [Entry], key: Text) -> Bool {
  any a in entries {
    any b in entries { lists(a, key) and lists(b, key) and a.heading != b.heading }
  }
}

spec fn sums_up(cause: Cause, key: Text, entries: [Entry]) -> Bool {
  cause.places == entries.count(entry => lists(entry, key))
    and cause.has_deeper_cause == not is_never_explained(entries, key)
    and (every heading: Int {
      cause.headings.has(heading)
        == any entry in entries { lists(entry, key) and entry.heading == heading }
    })
    and (every voter: Text {
      cause.voters.has(voter)
        == any entry in entries { lists(entry, key) and entry.voters.has(voter) }
    })
}

proof fn several_headings(cause: Cause, key: Text, entries: [Entry]) {
  require sums_up(cause, key, entries)
  claim (cause.headings.size > 1) == is_under_several_headings(entries, key)

  prove every entry in entries {
    if lists(entry, key) { cause.headings.has(entry.heading) }
  }
}

// Returns the causes by their keys, in order of number.
pub fn gather(entries: [Entry]) -> Map<Text, Cause> {
  proved require outline.numbers_agree(entries)
  claim every key: Text {
    result.has(key) == any entry in entries { lists(entry, key) }
  }

  claim every key, cause in result {
    every other_key, other in result { (cause.number == other.number) == (key == other_key) }
  }

  claim every key, cause in result { numbering.assign(entries).get(key) == cause.number }

  // A cause's index finds it in any list that follows the order of the map, and whatever goes by
  // index goes by number.
  claim every index, cause in result.values() { cause.index == index }
  claim every _, a in result {
    every _, b in result { (a.index < b.index) == (a.number < b.number) }
  }

  // Its votes are the size of this set, so nobody is missed and nobody is counted twice.
  claim every key, cause in result {
    cause.votes() == cause.voters.size and every voter: Text {
      cause.voters.has(voter)
        == any entry in entries { lists(entry, key) and entry.voters.has(voter) }
    }
  }

  claim every key, cause in result {
    cause.recurs() == (entries.count(entry => lists(entry, key)) >= 2)
  }

  claim every key, cause in result {
    cause.has_deeper_cause == not is_never_explained(entries, key)
      and (cause.headings.size > 1) == is_under_several_headings(entries, key)
  }

  var causes = in_order(numbering.assign(entries))
  spec blank = causes
  for at, entry in entries {
    invariant every key: Text { causes.has(key) == blank.has(key) }
    invariant every key, cause in causes {
      cause.index == blank[key].index and cause.number == blank[key].number
    }

    invariant every index, cause in causes.values() { cause.index == index }
    invariant every key, cause in causes { sums_up(cause, key, entries[..at]) }

    if not entry.is_cause() { continue }

    edit cause = causes[entry.key]
    if cause.places == 0 { cause.text = entry.text }
    cause.voters.extend(entry.voters)
    cause.headings.add(entry.heading)
    cause.places += 1
    if not entry.children.is_empty() { cause.has_deeper_cause = true }
  }

  prove every key, cause in causes {
    (cause.headings.size > 1) == is_under_several_headings(entries, key)
  } by {
    several_headings(cause, key, entries)
  }

  causes
}

// Returns a cause for each number, from the lowest, with no places yet.
fn in_order(numbers: Map<Text, Int>) -> Map<Text, Cause> {
  proved require numbering.are_distinct(numbers)
  claim every key: Text { result.has(key) == numbers.has(key) }
  claim every key, cause in result { numbers.get(key) == cause.number and sums_up(cause, key, []) }
  claim every index, cause in result.values() { cause.index == index }
  claim every _, a in result {
    every _, b in result { (a.index < b.index) == (a.number < b.number) }
  }

  keys = numbers.keys().sorted_by(key => numbers[key])
  prove every j in 0..keys.size {
    every i in 0..j { keys[i] != keys[j] }
  }

  var causes = Map<Text, Cause>()
  for index, key in keys {
    invariant causes.keys() == keys[..index]
    invariant every seen, cause in causes {
      0 <= cause.index < index
        and keys[cause.index] == seen
        and numbers.get(seen) == cause.number
        and sums_up(cause, seen, [])
    }

    prove not causes.has(key)
    causes[key] = Cause { index, number: numbers[key] }
  }

  causes
}
