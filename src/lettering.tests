import ./samples

const font = Font { size: 10 }

fn width_of(text: Str) -> Int { font.line(text).width }

test width_of {
  ""         => 0
  "illi"     => 9
  "WWWW"     => 38
  "a ~"      => 15
  "é"        => 6
  "e\u{301}" => 6
  "Виза"     => 24
  "签证"     => 21
}

fn wrapped(text: Str, max_width: Int) -> Text {
  font.wrap(text, max_width).lines.map(line => line.text).join("/")
}

test wrapped {
  "on one", 100            => "on one"
  "one one one one", 60    => "one one/one one"
  "a 000000000000", 40     => "a/000000000000"
  "签证申请延误", 40       => "签证申/请延误"
  "ความล่าช้า", 25           => "ความ/ล่าช้า"
  "签证passport申请", 25   => "签证/passport/申请"
  "passport at a desk", 20 => "passport/at a/desk"
  "no in-tray", 30         => "no/in-tray"
  "out-of-date", 30        => "out-of-/date"
  "out\u{2010}tray", 20    => "out\u{2010}/tray"
  "out\u{2011}tray", 20    => "out\u{2011}tray"
  "(-5000)", 20            => "(-5000)"
  "pass-, port-", 10       => "pass-,/port-"
}

test "only a word of more than 30 characters is cut, and never inside a character" {
  character = each("0", "e\u{301}", "=")
  expect wrapped(character.repeat(30), 7) == character.repeat(30)
  expect wrapped(character.repeat(31), 7) == List.filled(31, "{character}").join("/")
}

test "a longer word is cut only as it needs to be" {
  word = "0".repeat(30)
  expect wrapped("a {word}0", 100) == "a {"0".repeat(15)}/{"0".repeat(16)}"
  expect wrapped("{word}-{word}", 100) == "{word}-/{word}"
  expect wrapped("“{word}”,", 100) == "“{word}”,"
}

table StockWord | text: Str {
  short         | "a"
  middling      | "passport"
  long          | "Aufenthaltserlaubnisverlängerungsantrag"
  wide          | "签证申请"
}

type Width = Int where 20 <= it <= 200

test "wrapping loses no letters, and only a whole word can widen it" (
  words: List<StockWord>,
  width: Width,
) {
  text = words.map(word => word.text).join(" ")
  paragraph = font.wrap(text, width)
  expect paragraph.width()
    <= max(width, if words.has(:middling) { width_of("passport") } else { 0 })
  expect paragraph.lines.map(line => line.text).join("").replace(" ", "") == text.replace(" ", "")
}

// Puts as many words on each line as fit.
fn filled(words: [Text], width: Int) -> List<Text> {
  var lines = List<Text>()
  for word in words {
    if lines.last() is some(last) and width_of("{last} {word}") <= width {
      lines[lines.size - 1].add(" {word}")
    } else {
      lines.push(word)
    }
  }

  lines
}

test "words that all fit are parted only at spaces, into the fewest and narrowest lines" (
  sentence: samples.Sentence,
  width: Width,
) {
  words = sentence.map(word => word.text()).filter(word => width_of(word) <= width)
  fewest = filled(words, width).size
  var narrowest = 1
  while filled(words, narrowest).size > fewest { narrowest += 1 }
  lines = font.wrap(words.join(" "), width).lines
  expect lines.map(line => line.text.replace("\u{2067}", "").replace("\u{2069}", ""))
    == filled(words, narrowest)
}
