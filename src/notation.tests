// How a line is read, in whole notes.
import ./outline { parse }
import ./reading { meaning, refusal, shape }
import ./samples { Meeting, notes_from, notes_of, picture_of, report_on, short_meeting }
import ./styles { Gap, ListMark, Stops, Style, bullets, notes_in, words_from }
import ./viewer { cards_in, group, look_of }

// The claims on `parse` start from what each line says, and would allow it to refuse any notes.
test "notes are accepted in any style, and mean the same" (meeting: Meeting, style: Style) {
  expect parse(notes_in(style, meeting)) == parse(notes_of(meeting))
}

test "full stops alone are neither words nor a name" (stops: Stops) {
  expect refusal(".{stops.text}") == (1, :no_text)
  expect refusal("Late\n- .{stops.text}") == (2, :no_text)
  expect refusal("Late\nA\n .{stops.text} [Ana]") == (3, :no_text)
  expect refusal("Late\nA\n b [Ana, .{stops.text}]") == (3, :empty_voter)
}

// With LF, these are all the line breaks that Unicode has.
test "any other line break is refused, unless the line ends there anyway" {
  line_break = each("\r", "\u{b}", "\u{c}", "\u{85}", "\u{2028}", "\u{2029}")
  notes = "Late\nA\n// aside\n - b [Ana, Bo]\n  c d\n\nE\n"
  at = each(0..=notes.size)
  broken = "{notes[..at]}{line_break}{notes[at..]}"
  if notes[at..].starts_with("\n") or at == notes.size {
    expect parse(broken) == parse(notes)
  } else {
    expect refusal(broken) == (notes[..at].count("\n") + 1, :control_char)
  }
}

// List marks.

test "a pasted list draws the same picture as plain notes" {
  pasted = "Late\nStaff\n  ● Too few officers\n    ○ Hiring freeze [Ana]\n"
    + "Systems\n  ● Hiring freeze [Ana, Bo]\n"
  svg = picture_of(pasted)
  expect cards_in(svg)
    == ["Staff", "1 Too few officers", "2 Hiring freeze 2", "Systems", "2 Hiring freeze 2"]
  expect look_of(group(svg, "card-3")) == "gold diamond"
  expect svg == picture_of(pasted.replace("● ", "").replace("○ ", ""))
}

test "a numbered list loses its labels, and keeps the words that only look like them" {
  svg = picture_of(
    "Late\n1. Staff\n  a) 1.5 hour queue\n    iv.\tJ. Smith is away\n  - 3. Mai\n"
      + "12) Systems\n  2.1. J. Smith is away\n  2019 guidance\n"
  )
  expect cards_in(svg) == [
    "Staff", "1 1.5 hour queue", "2 J. Smith is away", "3 3. Mai",
    "Systems", "2 J. Smith is away", "4 2019 guidance",
  ]
}

test "only one mark comes off a line, even the problem's" (first: ListMark, second: ListMark) {
  words = "{second.text()} Mai"
  line = "{first.text()} {words}"
  expect shape("{line}\n{line}\n {line} [Ana]") == "{words}({words}({words}))"
}

test "a mark with no words is refused" (mark: ListMark) {
  rest = each("", " ", "[Ana]", " [Ana]")
  expect refusal("Late\nA\n {mark.text()}{rest}") == (3, :no_text)
}

test "a short first word is dropped exactly when it's a mark" {
  numbers = words_from(["0", "9"], 3)
  labels = numbers + ["0.0", "0.9", "9.0", "9.9"] + ["a", "z"] + words_from(["i", "v", "x"], 3)
  list_marks = Set.of(labels.flat_map(label => ["{label}.", "{label})"]))
  pieces = ["0", "9", "٣", "a", "z", "é", "I", "i", "v", "x", ".", ")", "(", "-", "●", "—"]
  for word in words_from(pieces, 4) {
    expected = if list_marks.has(word) or bullets.has(word) { "Late" } else { "{word} Late" }
    expect shape("{word} Late") == expected
  }
}

// Invisible characters.

test "an invisible character doesn't hide a line's indentation, bullet or comment" {
  expect shape("Late\nA\n\u{200e}  b\n  \u{200b}  c") == "Late(A(b(c)))"
  expect shape("Late\nA\n b\n \u{200e}- b") == "Late(A(b))"
  expect shape("Late\nA\n\u{feff}// The second day\nB") == "Late(A B)"
  expect shape("Late\nA\n  \u{200b}") == "Late(A)"
}

test "words keep the invisible characters that shape them" {
  text = each("می\u{200c}شود", "Scanner ⚠\u{fe0f}")
  expect parse("Late\nA\n - {text} [Ana]")[2].text == text
}

table Invisible   | text: Str {
  zero_width      | "\u{200b}"
  direction_mark  | "\u{200e}"
  byte_order_mark | "\u{feff}"
  soft_hyphen     | "\u{ad}"
  variation       | "\u{fe0f}"
}

test "invisible characters change nothing, wherever they are" (
  meeting: Meeting,
  style: Style,
  pasted: [Invisible?; 7],
) {
  notes = notes_in(style, meeting)
  var littered = ""
  for at, c in notes.char_list() { littered.add("{c}{pasted[at % 7]?.text else ""}") }
  expect meaning(littered) == meaning(notes)
}

// Written numbers.

// The number and the words that are read from a cause's line.
fn read_cause(line: Str) -> (Int?, Text) {
  entry = parse("Late\nA\n {line}")[2]
  (if entry.number is some(number) { Int(number) } else { none }, entry.text)
}

test read_cause {
  "#12 Hiring freeze [Cy]"  => (12, "Hiring freeze")
  "#1\u{a0} b"              => (1, "b")
  "2. #999999\tNo training" => (999999, "No training")
  "- #007 b"                => (7, "b")
  "#{"0".repeat(40)}7 b"    => (7, "b")
  "\u{200e}#1\u{200b}2 b"   => (12, "b")
  "#50 #3 window"           => (50, "#3 window")
  "#5 - b"                  => (5, "b")
  "#5: - b"                 => (5, "- b")
  "#5 : : b"                => (5, ": b")
  "#5\u{200b}: b"           => (5, "b")
  "#5 \u{200b} -\u{200e} b" => (5, "b")
  "#5 -5 degrees"           => (5, "-5 degrees")
  "#5 * b"                  => (5, "* b")
  "#5 -[Ana]"               => (5, "-")
  "#5:[Ana]"                => (none, "#5:")
  "#5 // b"                 => (5, "// b")
  "- - #5 b"                => (none, "- #5 b")
  "#1st floor"              => (none, "#1st floor")
  "# 5"                     => (none, "# 5")
  "Desk #4"                 => (none, "Desk #4")
  "#5[Ana]"                 => (none, "#5")
  "#5\u{200b}b"             => (none, "#5\u{200b}b")
}

test "a short first word is a number exactly when it's #, the digits 0 to 9 and at most one sign" {
  var numbers = Map<Text, Int?>()
  for digits in words_from(["1", "9"], 3) {
    for sign in ["", ".", "-"] { numbers["#{digits}{sign}"] = digits.to_int() }
  }

  for word in words_from(["#", "＃", "1", "9", "٣", "５", "a", ".", ",", "+", "-", "_"], 4) {
    (number, words) = read_cause("- {word} b")
    if numbers.get(word) is some(written) {
      expect number == written and words == "b"
    } else {
      expect number is none and words == "{word} b"
    }
  }
}

test "a number follows any list mark" (mark: ListMark, gap: Gap, number: Number) {
  expect read_cause("{mark.text()}{gap.text}#{number}{gap.text}b [Ana]") == (number, "b")
}

const number_signs = ":.)-\u{2010}\u{2011}\u{2012}\u{2013}\u{2014}"

type NumberSign = Int where 0 <= it < 9

data AfterNumber { gap: Gap?, sign: NumberSign }

fn AfterNumber.text(self) -> Text { "{@gap?.text else ""}{number_signs.char_list()[@sign]}" }

test "notes mean the same with any sign after their numbers" (
  meeting: Meeting,
  seed: u16,
  signs: [AfterNumber?; 5],
) {
  plain = samples.with_written_numbers(short_meeting(meeting), seed)
  var signed = copy plain
  for at, edit mention in signed {
    number = mention.number.take() else continue
    mention.text = "#{number}{signs[at % 5]?.text() else ""} {mention.text}"
  }

  expect parse(notes_from(signed)) == parse(notes_from(plain))
}

test "a number and its sign are refused with no words" (mark: ListMark?, after: AfterNumber) {
  rest = each("", " ", " [Ana]", " .")
  expect refusal("Late\nA\n {mark?.text() else ""} #12{after.text()}{rest}") == (3, :no_text)
}

test "no other punctuation is dropped with a number, nor any that touches the words" {
  for c in "{number_signs};,!?/(*+=_…：―−a".chars {
    expect read_cause("#12{c}b") == (none, "#12{c}b")
    expect read_cause("#12 {c}b") == (12, "{c}b")
    if number_signs.contains("{c}") { continue }

    expect read_cause("#12{c} b") == (none, "#12{c} b")
    expect read_cause("#12 {c} b") == (12, "{c} b")
  }
}

test "the problem and a heading keep what would be a cause's number, or a mistake" {
  line = each("#1", "#0", "#1000000") + each("", ":", " -") + each("", " Staff")
  entries = parse("{line}\n- {line}\nStaff")
  expect entries.map(entry => entry.text) == [line, line, "Staff"]
  expect entries.all(entry => entry.number is none)
}

test "a number out of range, or with no words, is refused" {
  voters = each("", " ", " [Ana]")
  number = each("0", "000", "1000000", "01000000", "18446744073709551617", "9".repeat(400))
  expect refusal("Late\nA\n b\n #{number} c{voters}") == (4, :bad_number)
  expect refusal("Late\nA\n\n b\n  #5{each("", " .", " \u{200b}")}{voters}") == (5, :no_text)
}

test "a number comes after a list mark, and loses its leading zeros" {
  notes = "Late\nStaff\n  - #007 Hiring freeze [Ana]\n  2. #999999\tNo training\n"
    + "Systems\n  a) #7 hiring freeze. [Ana, Bo]\n  Old scanners\n"
  expect report_on(notes, 3) == """
    Late

    Fix first
    1. #7 Hiring freeze [2 backers; drives Staff · Systems]

    Other roots
    2. #1 Old scanners [0 backers; drives Systems]
    2. #999999 No training [0 backers; drives Staff]

    Best supported
    #7 Hiring freeze [2 votes; a root]

    """
}

test "any other # stays in the words" {
  notes = """
    #1 complaint is delay
    #2 Staff
      #1st floor is shut
      # 5 is shut
      Desk #4 is shut
      #50 #3 window is shut
    """
  expect report_on(notes, 3) == """
    #1 complaint is delay

    Other roots
    1. #1 #1st floor is shut [0 backers; drives #2 Staff]
    1. #2 # 5 is shut [0 backers; drives #2 Staff]
    1. #3 Desk #4 is shut [0 backers; drives #2 Staff]
    1. #50 #3 window is shut [0 backers; drives #2 Staff]

    """
}

test "punctuation after a written number doesn't split its cause" {
  notes = """
    Late
    Staff
      #12: Hiring freeze [Ana]
      - #2 – Rework
      #7 -5 degrees
      #12.5 hours
      #12-14 are shut
    Systems
      Hiring freeze [Bo]
      #12. Hiring freeze
      #12) hiring freeze [Cy]
      #2- Rework [Di]
      #2 : Rework
    """
  expect report_on(notes, 1) == """
    Late

    Fix first
    1. #12 Hiring freeze [3 backers; drives Staff · Systems]

    Other roots
    2. #2 Rework [1 backer; drives Staff · Systems]
    3. #1 #12.5 hours [0 backers; drives Staff]
    3. #3 #12-14 are shut [0 backers; drives Staff]
    3. #7 -5 degrees [0 backers; drives Staff]

    Best supported
    #12 Hiring freeze [3 votes; a root]

    """
}
