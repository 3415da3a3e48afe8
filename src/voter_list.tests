import ./outline
import ./reading { refusal }
import ./samples { picture_of, report_on }
import ./styles { Separator, Stops, words_from }
import ./viewer { cards_in }

// The keys of the voters in a cause's brackets.
fn voters_in(list: Str) -> List<Text> { outline.parse("Late\nA\n b [{list}]")[2].voters }

test "three people cast three votes, with an \"and\" among them" {
  svg = picture_of(
    "Late\nStaff\n  Hiring freeze [Ana, Bo and Cy]\nSystems\n  Hiring freeze [Bo, Cy]\n"
  )
  expect cards_in(svg) == ["Staff", "1 Hiring freeze 3", "Systems", "1 Hiring freeze 3"]
}

test "\"and\" parts voters, but neither a name that has it inside nor a cause" {
  notes = "Late\nStaff\n  Hiring freeze [Ana, Bo and Cy]\n"
    + "  Leave and training [Sandy & R&D desk; AND Max2]\n"
    + "Systems\n  Hiring freeze [Bo, Cy, and Ana]\n"
  expect cards_in(picture_of(notes, 1))
    == ["Staff", "1 Hiring freeze 3", "2 Leave and training 3", "Systems", "1 Hiring freeze 3"]
}

test "half-width, small and vertical commas part voters" {
  notes = """
    Late
    Staff
      Hiring freeze [Ana､Bo､Cy]
      Old scanners [Di, Ed]
      Rework [Ana﹐Bo﹑Cy﹔Di︐Ed︑Flo︔Gus，Ana]
    """
  expect report_on(notes, 2) == """
    Late

    Fix first
    1. #3 Rework [7 backers; drives Staff]
    2. #1 Hiring freeze [3 backers; drives Staff]

    Other roots
    3. #2 Old scanners [2 backers; drives Staff]

    Best supported
    #3 Rework [7 votes; a root]
    #1 Hiring freeze [3 votes; a root]

    """
}

table Name   | text: Str {
  ana        | "ana"
  initial    | "ana b"
  sandy      | "sandy"
  andy       | "andy"
  roland     | "roland"
  research   | "r&d desk"
  hyphenated | "in-and-out desk"
  foreign    | "bo y cy"
  with_digit | "desk 4"
}

test "a list has just the people in it, whichever separators part them" (
  first: Name,
  others: List<(Stops, Separator, Name)>,
) {
  rest = others.map(((stops, separator, name)) => "{stops.text}{separator.text()}{name.text}")
  expect voters_in("{first.text}{rest.join("")}")
    == ["{first.text}"] + others.map(((_, _, name)) => "{name.text}")
}

// Unicode's own tables say which characters are forms of another.
test "a sign parts voters exactly when it's a form of a comma or a semicolon" {
  for code in 0..=0x10ffff {
    c = Char.of(u32(code)) else continue
    if not unicode.is_punctuation_or_symbol(c) or c is '[' | ']' { continue }

    // The Greek question mark only looks like a semicolon.
    is_form = unicode.nfkc("{c}") is "," | ";" | "、" | "،" | "؛" and c != '\u{37e}'
    expect (c, voters_in("Ana{c}Bo").size) == (c, 1 + Int(is_form))
  }
}

test "a list is refused unless each separator has a name on both sides" {
  sound = words_from([", Ana ", "and Ana ", ", and Ana "], 3).map(rest => "Ana {rest}") + ["Ana "]
  for list in words_from(["Ana ", ", ", "and "], 7) {
    // Two words in a row are one name.
    if list.contains("Ana Ana") { continue }

    if sound.has(list) {
      expect voters_in(list).size == list.count("Ana")
    } else {
      expect refusal("Late\nA\n b [{list}]") is some((3, mistake))
        and mistake.advice.contains("name is missing")
    }
  }
}

test "spacing still matters in a separator or a tally" {
  expect voters_in("R&D, R &D, J. & K., L. and M.").size == 6
  expect voters_in("Ana×2, Ana.x2").size == 2
  expect refusal("Late\nA\n b [{each("Ana ×2", "Ana. x2")}]") == (3, :numeric_voter)
}

test "a tally is never taken for a voter" {
  count = each("5", "2.5", "1 000", "99999999999999999999", "٥", "５", "⑤")
  tally = each(count, "{count}x", "{count} votes", "{count}票", "|||", "***", "✓✓", "👍👍")
  before = each("", "+", "#", "×", "Ana, ")
  expect refusal("Late\nA\n b [{before}{tally}]") == (3, :numeric_voter)
}

test "a count such as x2 is refused after any name, anywhere in a list" (
  name: Name?,
  count: u64,
  stops: Stops,
  separator: Separator,
) {
  times = each("x", "X", "×") + each("{count}", "٢", "１２")
  voter = "{name?.text else ""} {times}{stops.text}"
  list = each(voter, "{voter}{separator.text()}Bo", "Bo{separator.text()}{voter}")
  expect refusal("Late\nA\n b [{list}]") == (3, :numeric_voter)
}

test "a name may have an x and digits, unless they're its whole last word" {
  name = each("max2", "ana max2", "malcolm x", "x", "x2 desk", "ana x2b", "ana xx2", "ana x 2")
  expect voters_in(name) == [name]
}

test "a name may be in any script, and have digits and punctuation" {
  name = each("é", "علي", "王", "प्रिया", "desk 4", "a1", "'t hart", "@ana")
  expect voters_in("{name}, j.-p. li (hr)") == [name, "j.-p.li(hr)"]
}
