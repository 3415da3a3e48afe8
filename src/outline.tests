import unicode
import ./samples { Meeting, notes_from, notes_of, short_meeting }

// Writes the tree on one line, as in "Late(People(Leave) Tools)".
fn shape(notes: Str) -> Text { shape_at(parse(notes), 0) }

fn shape_at(entries: [Entry], position: Int) -> Text {
  entry = entries[position]
  if entry.children.is_empty() { return entry.text }
  inner = entry.children.map(child => shape_at(entries, child)).join(" ")
  "{entry.text}({inner})"
}

test shape {
  "Late"                                      => "Late"
  "Late\nA\n  b\n    c\n  d\nE"               => "Late(A(b(c) d) E)"
  "Late\n  A\n     b\n  E\n   f\n"            => "Late(A(b) E(f))"
  "\u{feff}Late\r\n\r\nA\r\n\tb\r\n\t\tc\r\n" => "Late(A(b(c)))"
  "// 7 May\nLate\n- A\n// aside\n  * b \t c" => "Late(A(b c))"
  "Late\nA\n  -5 staff\n  # of desks"         => "Late(A(-5 staff # of desks))"
  "Late\nA\n b\n  c\nE\n b\na\n B\n  d\n f"   => "Late(A(b(c d) f) E(b))"
}

test "an entry knows its depth, its heading and its voters" {
  entries = parse("Late\nA\n b []\nC\n d\n  E  f [Ana,  bo  Li ]\n  e F [ANA]")
  expect entries.map(entry => entry.depth) == [0, 1, 2, 1, 2, 3]
  expect entries.map(entry => entry.heading) == [0, 1, 1, 3, 3, 3]
  expect entries[2].voters.is_empty()
  expect entries[5].key == "e f" and entries[5].voters == ["ana", "bo li", "ana"]
}

test "invisible characters and the style of an apostrophe don't make a new cause or voter" {
  entries =
    parse("Late\nA\n Consul's diary [O'Neil]\n Consul’s \u{200b} dia\u{ad}ry [\u{200e}O’Neil]")
  expect entries.size == 3 and entries[2].voters == ["o'neil", "o'neil"]
}

test "an invisible character doesn't hide a line's indentation, bullet or comment" {
  expect shape("Late\nA\n\u{200e}  b\n  \u{200b}  c") == "Late(A(b(c)))"
  expect shape("Late\nA\n b\n \u{200e}- b") == "Late(A(b))"
  expect shape("Late\nA\n\u{feff}// The second day\nB") == "Late(A B)"
  expect shape("Late\nA\n  \u{200b}") == "Late(A)"
}

test "words keep the invisible characters that shape them" {
  text = each("می\u{200c}شود", "Scanner ⚠\u{fe0f}")
  expect parse("Late\nA\n - {text} [Ana]")[2].text == text
}

test "every style of apostrophe names the same heading, cause and voter" {
  notes = "Late\nConsul's office\n 'Urgent' files [Sa'id]"
  mark = each("’", "‘", "‛", "ʼ", "ʻ", "´", "`", "′", "＇")
  expect meaning(notes.replace("'", mark)) == meaning(notes)
}

table Indent | text: Str {
  one        | " "
  four       | "    "
  tab        | "\t"
  no_break   | "\u{a0}"
}

const bullets = ["-", "*", "+", "•", "◦", "▪", "‣", "●", "○", "■", "–"]

type Bullet = Int where 0 <= it < bullets.size
type Letter = u8 where 'a' <= it <= 'z'
type Numeral = i | v | x

type Label = number(u32, List<u8>) | letter(Letter) | roman(Numeral, List<Numeral>)

type ListMark = bullet(Bullet) | stopped(Label) | bracketed(Label)

fn Label.text(self) -> Text {
  match self {
    :number(first, rest) => "{first}" + rest.map(group => ".{group}").join("")
    :letter(letter) => "{Char(letter)}"
    :roman(first, rest) => first.name + rest.map(numeral => numeral.name).join("")
  }
}

fn ListMark.text(self) -> Text {
  match self {
    :bullet(index) => bullets[index]
    :stopped(label) => "{label.text()}."
    :bracketed(label) => "{label.text()})"
  }
}

table Ending | text: Str {
  lf         | "\n"
  crlf       | " \r\n"
  blank      | "\n\t\n"
  comment    | "\n  // [aside\n"
}

table Comma        | text: Str {
  comma            | ","
  semicolon        | "; "
  arabic_comma     | "، "
  arabic_semicolon | "؛ "
  wide_comma       | "，"
  wide_semicolon   | "；"
  list_comma       | "、"
}

table Conjunction | text: Str {
  lower           | "and"
  upper           | "AND"
  mixed           | "aNd"
  ampersand       | "&"
}

type Separator = sign(Comma) | word(Conjunction, Indent) | both(Comma, Conjunction, Indent)

fn Separator.text(self) -> Text {
  match self {
    :sign(sign) => sign.text
    :word(word, gap) => "{gap.text}{word.text}{gap.text}"
    :both(sign, word, gap) => "{sign.text}{word.text}{gap.text}"
  }
}

data Style { indents: [Indent; 3], lines: [(ListMark?, Indent, Separator, Ending); 4] }

fn notes_in(style: Style, meeting: Meeting) -> Text {
  var notes = "Visas are late\n"
  for index, mention in short_meeting(meeting) {
    (mark, gap, separator, ending) = style.lines[index % 4]
    for level in 1..mention.path.size { notes.add(style.indents[level % 3].text) }
    if mark is some(written) { notes.add("{written.text()}{gap.text}") }
    notes.add(mention.text)
    if not mention.voters.is_empty() {
      notes.add("[ {mention.voters.join(separator.text()).upper_ascii()} ]")
    }

    notes.add(ending.text)
  }

  notes
}

// The claims on `parse` start from what each line says, and would allow it to refuse any notes.
test "notes are accepted in any style, and mean the same" (meeting: Meeting, style: Style) {
  expect parse(notes_in(style, meeting)) == parse(notes_of(meeting))
}

test "only one mark comes off a line, even the problem's" (first: ListMark, second: ListMark) {
  words = "{second.text()} Mai"
  line = "{first.text()} {words}"
  expect shape("{line}\n{line}\n {line} [Ana]") == "{words}({words}({words}))"
}

test "a mark with no words is refused" (mark: ListMark) {
  rest = each("", " ", "[Ana]", " [Ana]")
  expect refusal("Late\nA\n {mark.text()}{rest}") == (3, :no_text)
}

// Returns every word that's made of one to `most` of these pieces.
fn words_from(pieces: [Str], most: Int) -> List<Text> {
  shorter: List<Text> = if most == 1 { [] } else { words_from(pieces, most - 1) }
  pieces.flat_map(piece => ["{piece}"] + shorter.map(rest => "{piece}{rest}"))
}

test "a short first word is dropped exactly when it's a mark" {
  numbers = words_from(["0", "9"], 3)
  labels = numbers + ["0.0", "0.9", "9.0", "9.9"] + ["a", "z"] + words_from(["i", "v", "x"], 3)
  list_marks = Set.of(labels.flat_map(label => ["{label}.", "{label})"]))
  pieces = ["0", "9", "٣", "a", "z", "é", "I", "i", "v", "x", ".", ")", "(", "-", "●", "—"]
  for word in words_from(pieces, 4) {
    expected = if list_marks.has(word) or bullets.has(word) { "Late" } else { "{word} Late" }
    expect shape("{word} Late") == expected
  }
}

table Invisible   | text: Str {
  zero_width      | "\u{200b}"
  direction_mark  | "\u{200e}"
  byte_order_mark | "\u{feff}"
  soft_hyphen     | "\u{ad}"
  variation       | "\u{fe0f}"
}

// All but the spelling on the cards.
fn meaning(notes: Str) -> List<Entry> { parse(notes).map(entry => Entry { ..entry, text: "" }) }

test "invisible characters change nothing, wherever they are" (
  meeting: Meeting,
  style: Style,
  pasted: [Invisible?; 7],
) {
  notes = notes_in(style, meeting)
  var littered = ""
  for at, c in notes.char_list() { littered.add("{c}{pasted[at % 7]?.text else ""}") }
  expect meaning(littered) == meaning(notes)
}

table Stops | text: Str {
  without   | ""
  one       | "."
  several   | "..."
  spaced    | " . ."
  hidden    | "\u{a0}.\u{200f}."
}

table Quote | text: Str {
  straight  | "\""
  opening   | "“"
  closing   | "”"
  low       | "„"
}

type Dash = u32 where it == 0x2d or 0x2010 <= it <= 0x2014

data Punctuation { quote: Quote, dash: Dash, stops: Stops }

// Gives the name a hyphen and quotes too, since the samples have few.
fn Punctuation.around(self, name: Str) -> Text {
  dash = Char.of(@dash) else panic("every dash is a character")
  "{name}{dash}{@quote.text}B{@quote.text}{@stops.text}"
}

fn punctuated(meeting: Meeting, styles: [Punctuation]) -> Text {
  var mentions = short_meeting(meeting)
  for index, edit mention in mentions {
    style = styles[index % styles.size]
    mention.text = style.around(mention.text)
    mention.voters = mention.voters.map(voter => style.around(voter))
  }

  notes_from(mentions)
}

test "full stops at the end, and the style of quotes and dashes, never change who or what is meant" (
  meeting: Meeting,
  styles: [Punctuation; 5],
) {
  plain = Punctuation { quote: :straight, dash: 0x2d, stops: :without }
  expect meaning(punctuated(meeting, styles)) == meaning(punctuated(meeting, [plain]))
}

test "other punctuation tells two wordings apart, and so does a full stop before the end" {
  signs = "!?,:;…。'\"-_/()«»\u{201f}―−".char_list().map(c => "{c}")
  wordings =
    ["ab", "a.b", ".ab", "ab.?"] + signs.flat_map(sign => ["ab{sign}", "a{sign}b", "{sign}ab"])
  expect parse("Late\nA\n {wordings.join("\n ")}")[2..].map(entry => entry.text) == wordings
}

table Symbol   | text: Str         | is_letter_or_digit: Bool {
  letter       | "a"               | true
  accented     | "é"               | true
  two_accents  | "q\u{301}\u{323}" | true
  hindi        | "की"              | true
  thai         | "กิ"               | true
  chinese      | "签"              | true
  digit        | "7"               | true
  arabic_digit | "٣"               | true
  numeral      | "Ⅳ"               | true
  stop         | "."               | false
  slash        | "/"               | false
  dash         | "–"               | false
  apostrophe   | "ʼ"               | false
  bracket      | "("               | false
  plus         | "+"               | false
  crossed_out  | "=\u{338}"        | false
  emoji        | "⚠\u{fe0f}"       | false
}

// The first letter keeps it from being a list mark or a tally.
fn spaced(symbols: [(Indent?, Symbol)]) -> Text {
  "Q" + symbols.map(((gap, symbol)) => "{gap?.text else ""}{symbol.text}").join("")
}

test "a gap tells headings, causes and voters apart only between two letters or digits" (
  symbols: List<(Indent?, Symbol)>,
) {
  for at, (gap, symbol) in symbols {
    var changed = copy symbols
    changed[at].0 = if gap is none { Indent.one } else { none }
    (first, second) = (spaced(symbols), spaced(changed))
    counts = symbol.is_letter_or_digit and (at == 0 or symbols[at - 1].1.is_letter_or_digit)
    expect parse("Late\n{first}\n{second}").size == 2 + Int(counts)

    [_, _, a, _, b] = parse("Late\nA\n {first} [{first}]\nB\n {second} [{second}]") else {
      panic("there are five lines")
    }

    expect (a.key != b.key) == counts and (a.voters != b.voters) == counts
    expect a.text == unicode.words(first).join(" ") and b.text == unicode.words(second).join(" ")
  }
}

test "spacing still matters in a separator or a tally" {
  expect parse("Late\nA\n b [R&D, R &D, J. & K., L. and M.]")[2].voters.size == 6
  expect parse("Late\nA\n b [Ana×2, Ana.x2]")[2].voters.size == 2
  expect refusal("Late\nA\n b [{each("Ana ×2", "Ana. x2")}]") == (3, :numeric_voter)
}

test "full stops alone are neither words nor a name" (stops: Stops) {
  expect refusal(".{stops.text}") == (1, :no_text)
  expect refusal("Late\n- .{stops.text}") == (2, :no_text)
  expect refusal("Late\nA\n .{stops.text} [Ana]") == (3, :no_text)
  expect refusal("Late\nA\n b [Ana, .{stops.text}]") == (3, :empty_voter)
}

table Name   | text: Str {
  ana        | "ana"
  initial    | "ana b"
  sandy      | "sandy"
  andy       | "andy"
  roland     | "roland"
  research   | "r&d desk"
  hyphenated | "in-and-out desk"
  foreign    | "bo y cy"
  numbered   | "desk 4"
}

test "a list has just the people in it, whichever separators part them" (
  first: Name,
  others: List<(Stops, Separator, Name)>,
) {
  rest = others.map(((stops, separator, name)) => "{stops.text}{separator.text()}{name.text}")
  expect parse("Late\nA\n b [{first.text}{rest.join("")}]")[2].voters
    == ["{first.text}"] + others.map(((_, _, name)) => "{name.text}")
}

// Unicode's own tables say which characters are forms of another.
test "a sign parts voters exactly when it's a form of a comma or a semicolon" {
  for code in 0..=0x10ffff {
    c = Char.of(u32(code)) else continue
    if not unicode.is_punctuation_or_symbol(c) or c is '[' | ']' { continue }

    // The Greek question mark only looks like a semicolon.
    is_form = unicode.nfkc("{c}") is "," | ";" | "、" | "،" | "؛" and c != '\u{37e}'
    expect (c, parse("Late\nA\n b [Ana{c}Bo]")[2].voters.size) == (c, 1 + Int(is_form))
  }
}

test "a list is refused unless each separator has a name on both sides" {
  sound = words_from([", Ana ", "and Ana ", ", and Ana "], 3).map(rest => "Ana {rest}") + ["Ana "]
  for list in words_from(["Ana ", ", ", "and "], 7) {
    // Two words in a row are one name.
    if list.contains("Ana Ana") { continue }

    notes = "Late\nA\n b [{list}]"
    if sound.has(list) {
      expect parse(notes)[2].voters.size == list.count("Ana")
    } else {
      expect refusal(notes) is some((3, mistake)) and mistake.advice.contains("name is missing")
    }
  }
}

// With LF, these are all the line breaks that Unicode has.
test "any other line break is refused, unless the line ends there anyway" {
  line_break = each("\r", "\u{b}", "\u{c}", "\u{85}", "\u{2028}", "\u{2029}")
  notes = "Late\nA\n// aside\n - b [Ana, Bo]\n  c d\n\nE\n"
  at = each(0..=notes.size)
  broken = "{notes[..at]}{line_break}{notes[at..]}"
  if notes[at..].starts_with("\n") or at == notes.size {
    expect parse(broken) == parse(notes)
  } else {
    expect refusal(broken) == (notes[..at].count("\n") + 1, :control_char)
  }
}

fn refusal(notes: [u8]) -> (Int, Mistake)? {
  _ = parse(notes) catch bad { return (bad.line_number, bad.mistake) }
  none
}

// The number and the words that are read from a cause's line.
fn read_cause(line: Str) -> (Int?, Text) {
  entry = parse("Late\nA\n {line}")[2]
  (if entry.number is some(number) { Int(number) } else { none }, entry.text)
}

test read_cause {
  "#12 Hiring freeze [Cy]"  => (12, "Hiring freeze")
  "#1\u{a0} b"              => (1, "b")
  "2. #999999\tNo training" => (999999, "No training")
  "- #007 b"                => (7, "b")
  "#{"0".repeat(40)}7 b"    => (7, "b")
  "\u{200e}#1\u{200b}2 b"   => (12, "b")
  "#50 #3 window"           => (50, "#3 window")
  "#5 - b"                  => (5, "b")
  "#5: - b"                 => (5, "- b")
  "#5 : : b"                => (5, ": b")
  "#5\u{200b}: b"           => (5, "b")
  "#5 \u{200b} -\u{200e} b" => (5, "b")
  "#5 -5 degrees"           => (5, "-5 degrees")
  "#5 * b"                  => (5, "* b")
  "#5 -[Ana]"               => (5, "-")
  "#5:[Ana]"                => (none, "#5:")
  "#5 // b"                 => (5, "// b")
  "- - #5 b"                => (none, "- #5 b")
  "#1st floor"              => (none, "#1st floor")
  "# 5"                     => (none, "# 5")
  "Desk #4"                 => (none, "Desk #4")
  "#5[Ana]"                 => (none, "#5")
  "#5\u{200b}b"             => (none, "#5\u{200b}b")
}

test "a short first word is a number exactly when it's #, the digits 0 to 9 and at most one sign" {
  var numbers = Map<Text, Int?>()
  for digits in words_from(["1", "9"], 3) {
    for sign in ["", ".", "-"] { numbers["#{digits}{sign}"] = digits.to_int() }
  }

  for word in words_from(["#", "＃", "1", "9", "٣", "５", "a", ".", ",", "+", "-", "_"], 4) {
    (number, words) = read_cause("- {word} b")
    if numbers.get(word) is some(written) {
      expect number == written and words == "b"
    } else {
      expect number is none and words == "{word} b"
    }
  }
}

test "a number follows any list mark" (mark: ListMark, gap: Indent, number: Number) {
  expect read_cause("{mark.text()}{gap.text}#{number}{gap.text}b [Ana]") == (number, "b")
}

const number_signs = ":.)-\u{2010}\u{2011}\u{2012}\u{2013}\u{2014}"

type NumberSign = Int where 0 <= it < 9

data AfterNumber { gap: Indent?, sign: NumberSign }

fn AfterNumber.text(self) -> Text { "{@gap?.text else ""}{number_signs.char_list()[@sign]}" }

test "notes mean the same with any sign after their numbers" (
  meeting: Meeting,
  seed: u16,
  signs: [AfterNumber?; 5],
) {
  plain = samples.numbered(short_meeting(meeting), seed)
  var signed = copy plain
  for at, edit mention in signed {
    number = mention.number.take() else continue
    mention.text = "#{number}{signs[at % 5]?.text() else ""} {mention.text}"
  }

  expect parse(notes_from(signed)) == parse(notes_from(plain))
}

test "a number and its sign are refused with no words" (mark: ListMark?, after: AfterNumber) {
  rest = each("", " ", " [Ana]", " .")
  expect refusal("Late\nA\n {mark?.text() else ""} #12{after.text()}{rest}") == (3, :no_text)
}

test "no other punctuation is dropped with a number, nor any that touches the words" {
  for c in "{number_signs};,!?/(*+=_…：―−a".chars {
    expect read_cause("#12{c}b") == (none, "#12{c}b")
    expect read_cause("#12 {c}b") == (12, "{c}b")
    if number_signs.contains("{c}") { continue }

    expect read_cause("#12{c} b") == (none, "#12{c} b")
    expect read_cause("#12 {c} b") == (12, "{c} b")
  }
}

test "the problem and a heading keep what would be a cause's number, or a mistake" {
  line = each("#1", "#0", "#1000000") + each("", ":", " -") + each("", " Staff")
  entries = parse("{line}\n- {line}\nStaff")
  expect entries.map(entry => entry.text) == [line, line, "Staff"]
  expect entries.all(entry => entry.number is none)
}

test "a repeated line adds to the same bone, whichever has the number" {
  (first, second) = each(("#7 ", ""), ("", "#7 "), ("#7 ", "#07 "))
  expect parse("Late\nA\n {first}b [Ana]\n {second}B. [Bo]") == parse("Late\nA\n #7 b [Ana, Bo]")
}

test "a number out of range, or with no words, is refused" {
  voters = each("", " ", " [Ana]")
  number = each("0", "000", "1000000", "01000000", "18446744073709551617", "9".repeat(400))
  expect refusal("Late\nA\n b\n #{number} c{voters}") == (4, :bad_number)
  expect refusal("Late\nA\n\n b\n  #5{each("", " .", " \u{200b}")}{voters}") == (5, :no_text)
}

test "one number can't be on two causes, nor two numbers on one" {
  expect refusal("Late\nA\n #5 b\n #5 c") == (4, :number_taken)
  expect refusal("Late\nA\n #5 b\n  #05 c") == (4, :number_taken)
  expect refusal("Late\nA\n #5 b\n #6 b") == (4, :second_number)
  expect refusal("Late\nA\n #5 b\n b\nC\n #6 B.") == (6, :second_number)
}

data NumberedLine { move: samples.Move, phrase: samples.Phrase, number: FewNumbers? }

type FewNumbers = Int where 1 <= it <= 4

test "notes are refused at the first line whose number disagrees with an earlier one" (
  lines: List<NumberedLine>,
) {
  remarks = lines.map(line => samples.Remark { move: line.move, phrase: line.phrase, voters: [] })
  var mentions = short_meeting(remarks), written = List<(Text, Int)>(), first_clash: Int? = none
  for at, edit mention in mentions {
    number = lines[at].number else continue
    mention.text = "#{number} {mention.text}"
    if mention.path.size < 2 { continue }

    topic = mention.path[mention.path.size - 1]
    clashes = written.any(earlier => (earlier.0 == topic) != (earlier.1 == number))
    if clashes and first_clash is none { first_clash = at + 2 }
    written.push((topic, number))
  }

  expect refusal(notes_from(mentions)).map(refused => refused.0) == first_clash
}

test "a tally is never taken for a voter" {
  count = each("5", "2.5", "1 000", "99999999999999999999", "٥", "５", "⑤")
  tally = each(count, "{count}x", "{count} votes", "{count}票", "|||", "***", "✓✓", "👍👍")
  before = each("", "+", "#", "×", "Ana, ")
  expect refusal("Late\nA\n b [{before}{tally}]") == (3, :numeric_voter)
}

test "a count such as x2 is refused after any name, anywhere in a list" (
  name: Name?,
  count: u64,
  stops: Stops,
  separator: Separator,
) {
  times = each("x", "X", "×") + each("{count}", "٢", "１２")
  voter = "{name?.text else ""} {times}{stops.text}"
  list = each(voter, "{voter}{separator.text()}Bo", "Bo{separator.text()}{voter}")
  expect refusal("Late\nA\n b [{list}]") == (3, :numeric_voter)
}

test "a name may have an x and digits, unless they're its whole last word" {
  name = each("max2", "ana max2", "malcolm x", "x", "x2 desk", "ana x2b", "ana xx2", "ana x 2")
  expect parse("Late\nA\n b [{name}]")[2].voters == [name]
}

test "a name may be in any script, and have digits and punctuation" {
  name = each("é", "علي", "王", "प्रिया", "desk 4", "a1", "'t hart", "@ana")
  expect parse("Late\nA\n b [{name}, j.-p. li (hr)]")[2].voters == [name, "j.-p.li(hr)"]
}

// In lower case and composed, each of these has a style of apostrophe in it.
test "a voter's apostrophe is made plain even if it's inside another character" {
  (written, plain) = each(("\u{149}", "'n"), ("\u{1fef}", "'"), ("\u{1ffd}", "'"))
  expect parse("Late\nA\n b [A{written}]")[2].voters == ["a{plain}"]
}

test "of a line's mistakes, those in its words come first, then its voters, place and number" {
  expect refusal("Late\nA\n  b\n . [5]") == (4, :no_text)
  expect refusal("Late\nA\n  b\n #0 [5]") == (4, :numeric_voter)
  expect refusal("Late\nA\n  b\n #0 [Ana]") == (4, :bad_indent)
  expect refusal("Late\nA\n  b\n  #0 [Ana]") == (4, :bad_number)
}

test refusal {
  ""                       => (1, :no_problem)
  "\n// nothing\n"         => (1, :no_problem)
  [65, 10, 255]            => (2, :not_utf8)
  "Late\nA\u{1b}[0m"       => (2, :control_char)
  "Late\rA\r b"            => (1, :control_char)
  "Late\nA\n b\u{2028} c"  => (3, :control_char)
  "Late\nA\n// b\r c"      => (3, :control_char)
  "Late\nA\n\u{c}B"        => (3, :control_char)
  "Late\nA\n  [Ana]"       => (3, :no_text)
  "Late\nA\n - \u{200b}"   => (3, :no_text)
  "Late\nA\n  -"           => (3, :no_text)
  "Late\nStaff\n  1. Hiring freeze\n  2. [Ana]\n" => (4, :no_text)
  "Late\nA\n    b\n  c"    => (4, :bad_indent)
  "Late\nA\n\tb\n    c"    => (4, :bad_indent)
  "Late\n  A\nB"           => (3, :bad_indent)
  "Late\nA\n b [Ana"       => (3, :bad_brackets)
  "Late\nA\n b Ana]"       => (3, :bad_brackets)
  "Late\nA\n b [Ana] c"    => (3, :bad_brackets)
  "Late\nA\n b [Ana] [Bo]" => (3, :bad_brackets)
  "Late\nA\n b [Ana,,Bo]"  => (3, :empty_voter)
  "Late\nA\n b [5]"        => (3, :numeric_voter)
  "Late\nA\n b [5 votes]"  => (3, :numeric_voter)
  "Late\nA\n b [٥]"        => (3, :numeric_voter)
  "Late\nA\n b [|||||]"    => (3, :numeric_voter)
  "Late\nA\n b [x5]"       => (3, :numeric_voter)
  "Late\nStaff\n  Hiring freeze [Ana]\nSystems\n  Hiring freeze [Ana x2]\n" => (5, :numeric_voter)
  "Late [Ana]"             => (1, :misplaced_votes)
  "Late\nA [Ana]"          => (2, :misplaced_votes)
}
