// Sums up what the program reads from some notes, for the tests of several modules.
import ./mistakes { Mistake }
import ./outline { Entry, parse }

// Writes the tree on one line, as in "Late(People(Leave) Tools)".
pub fn shape(notes: Str) -> Text { shape_at(parse(notes), 0) }

fn shape_at(entries: [Entry], position: Int) -> Text {
  entry = entries[position]
  if entry.children.is_empty() { return entry.text }
  inner = entry.children.map(child => shape_at(entries, child)).join(" ")
  "{entry.text}({inner})"
}

// All but the spelling on the cards.
pub fn meaning(notes: Str) -> List<Entry> { parse(notes).map(entry => Entry { ..entry, text: "" }) }

pub fn refusal(notes: [u8]) -> (Int, Mistake)? {
  _ = parse(notes) catch bad { return (bad.line_number, bad.mistake) }
  none
}
