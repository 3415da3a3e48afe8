import ./samples

const font = Font { size: 10 }

fn width_of(text: Str) -> Int { font.line(text).width }

test width_of {
  ""         => 0
  "illi"     => 9
  "WWWW"     => 38
  "a ~"      => 15
  "é"        => 6
  "e\u{301}" => 6
  "Виза"     => 24
  "签证"     => 21
}

fn wrapped(text: Str, max_width: Int) -> Text {
  font.wrap(text, max_width).lines.map(line => line.text).join("/")
}

test wrapped {
  "on one", 100         => "on one"
  "one one one one", 60 => "one one/one one"
  "a 000000000000", 40  => "a 00000/0000000"
  "签证申请延误", 40    => "签证申/请延误"
  "e\u{301}e\u{301}", 7 => "e\u{301}/e\u{301}"
}

table Word | text: Str {
  short    | "a"
  middling | "passport"
  long     | "Aufenthaltserlaubnisverlängerungsantrag"
  wide     | "签证申请"
}

type Width = Int where 20 <= it <= 200

test "wrapping loses no letters and stays within the width" (words: List<Word>, width: Width) {
  text = words.map(word => word.text).join(" ")
  paragraph = font.wrap(text, width)
  expect paragraph.width() <= width
  expect paragraph.lines.map(line => line.text).join("").replace(" ", "") == text.replace(" ", "")
}

// Puts as many words on each line as fit.
fn filled(words: [Text], width: Int) -> List<Text> {
  var lines = List<Text>()
  for word in words {
    if lines.last() is some(last) and width_of("{last} {word}") <= width {
      lines[lines.size - 1].add(" {word}")
    } else {
      lines.push(word)
    }
  }

  lines
}

test "words that all fit are parted only at spaces, into the fewest and narrowest lines" (
  sentence: samples.Sentence,
  width: Width,
) {
  words = sentence.map(word => word.text()).filter(word => width_of(word) <= width)
  fewest = filled(words, width).size
  var narrowest = 1
  while filled(words, narrowest).size > fewest { narrowest += 1 }
  lines = font.wrap(words.join(" "), width).lines
  expect lines.map(line => line.text.replace("\u{2067}", "").replace("\u{2069}", ""))
    == filled(words, narrowest)
}
