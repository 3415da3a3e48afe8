// The many ways of writing the same notes, for the tests of reading them.
import ./samples { Meeting, short_meeting }

pub table Gap | text: Str {
  one         | " "
  four        | "    "
  tab         | "\t"
  no_break    | "\u{a0}"
}

pub const bullets = ["-", "*", "+", "•", "◦", "▪", "‣", "●", "○", "■", "–"]

pub type Bullet = Int where 0 <= it < bullets.size
pub type Letter = u8 where 'a' <= it <= 'z'
pub type Numeral = i | v | x

pub type Label = number(u32, List<u8>) | letter(Letter) | roman(Numeral, List<Numeral>)

pub type ListMark = bullet(Bullet) | stopped(Label) | bracketed(Label)

fn Label.text(self) -> Text {
  match self {
    :number(first, rest) => "{first}" + rest.map(group => ".{group}").join("")
    :letter(letter) => "{Char(letter)}"
    :roman(first, rest) => first.name + rest.map(numeral => numeral.name).join("")
  }
}

pub fn ListMark.text(self) -> Text {
  match self {
    :bullet(index) => bullets[index]
    :stopped(label) => "{label.text()}."
    :bracketed(label) => "{label.text()})"
  }
}

pub table Ending | text: Str {
  lf             | "\n"
  crlf           | " \r\n"
  blank          | "\n\t\n"
  comment        | "\n  // [aside\n"
}

pub table Comma    | text: Str {
  comma            | ","
  semicolon        | "; "
  arabic_comma     | "، "
  arabic_semicolon | "؛ "
  wide_comma       | "，"
  wide_semicolon   | "；"
  list_comma       | "、"
}

pub table Conjunction | text: Str {
  lower               | "and"
  upper               | "AND"
  mixed               | "aNd"
  ampersand           | "&"
}

pub type Separator = sign(Comma) | word(Conjunction, Gap) | both(Comma, Conjunction, Gap)

pub fn Separator.text(self) -> Text {
  match self {
    :sign(sign) => sign.text
    :word(word, gap) => "{gap.text}{word.text}{gap.text}"
    :both(sign, word, gap) => "{sign.text}{word.text}{gap.text}"
  }
}

pub table Stops | text: Str {
  without       | ""
  one           | "."
  several       | "..."
  spaced        | " . ."
  hidden        | "\u{a0}.\u{200f}."
}

pub data Style { indents: [Gap; 3], lines: [(ListMark?, Gap, Separator, Ending); 4] }

pub fn notes_in(style: Style, meeting: Meeting) -> Text {
  var notes = "Visas are late\n"
  for index, mention in short_meeting(meeting) {
    (mark, gap, separator, ending) = style.lines[index % 4]
    for level in 1..mention.path.size { notes.add(style.indents[level % 3].text) }
    if mark is some(written) { notes.add("{written.text()}{gap.text}") }
    notes.add(mention.text)
    if not mention.voters.is_empty() {
      notes.add("[ {mention.voters.join(separator.text()).upper_ascii()} ]")
    }

    notes.add(ending.text)
  }

  notes
}

// Returns every word that's made of one to `most` of these pieces.
pub fn words_from(pieces: [Str], most: Int) -> List<Text> {
  shorter: List<Text> = if most == 1 { [] } else { words_from(pieces, most - 1) }
  pieces.flat_map(piece => ["{piece}"] + shorter.map(rest => "{piece}{rest}"))
}
