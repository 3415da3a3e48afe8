// Judges whether a file that `--out` would replace may be someone's notes.
import unicode
import ./matching

// All notes with a cause have one that isn't blank, and no picture or report has. This looks past
// what `parse` would refuse, since notes with a mistake are still someone's notes.
pub fn has_indented_line(contents: [u8]) -> Bool {
  unicode.split_where(decoded(contents), is_line_break).any(line => {
    (lead, rest) =
      unicode.split_prefix_where(line, c => c.is_space() or unicode.is_default_ignorable(c))
    rest != "" and matching.visible(lead) != ""
  })
}

// Some editors save UTF-16, which starts with a byte-order mark.
fn decoded(contents: [u8]) -> Text {
  match contents {
    [0xff, 0xfe, ..] => Text.from_utf16(contents.chunks(2).filter_map(unit => unit.le16(0)))
    [0xfe, 0xff, ..] => Text.from_utf16(contents.chunks(2).filter_map(unit => unit.be16(0)))
    else => contents.utf8_lossy()
  }
}

fn is_line_break(c: Char) -> Bool { c is '\n'..='\r' | '\u{85}' | '\u{2028}' | '\u{2029}' }
