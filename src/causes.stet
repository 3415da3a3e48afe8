// Gathers the places where a cause is listed into one record, with one number and one set of votes.
import ./outline { Entry }

pub data Cause {
  number: Int,
  text: Text,  // As it was first written.
  voters: Set<Text> = Set(),
  headings: Set<Int> = Set(),  // Their positions in the outline.
  places: Int = 0,
  is_root: Bool = true,
}

pub fn Cause.votes(self) -> Int { @voters.size }

pub fn Cause.recurs(self) -> Bool { @places > 1 }

pub fn Cause.is_shared_root(self) -> Bool { @is_root and @headings.size > 1 }

// Returns the causes by their keys, numbered from 1 in the order that they're first listed.
pub fn gather(entries: [Entry]) -> Map<Text, Cause> {
  var causes = Map<Text, Cause>()
  for entry in entries {
    if entry.depth < 2 { continue }

    number = causes.size + 1
    edit cause = causes.get_or_insert(entry.key, Cause { number, text: entry.text })
    cause.voters.extend(entry.voters)
    cause.headings.add(entry.heading)
    cause.places += 1
    if not entry.children.is_empty() { cause.is_root = false }
  }

  causes
}
