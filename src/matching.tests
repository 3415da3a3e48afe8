// Which wordings name the same heading, cause or voter, in whole notes.
import ./outline { parse }
import ./reading { meaning }
import ./samples { Meeting, notes_from, picture_of, report_on, short_meeting }
import ./styles { Gap, Stops }
import ./viewer { cards_in, group, words_in }

test "invisible characters and the style of an apostrophe don't make a new cause or voter" {
  entries =
    parse("Late\nA\n Consul's diary [O'Neil]\n Consul’s \u{200b} dia\u{ad}ry [\u{200e}O’Neil]")
  expect entries.size == 3 and entries[2].voters == ["o'neil", "o'neil"]
}

test "every style of apostrophe names the same heading, cause and voter" {
  notes = "Late\nConsul's office\n 'Urgent' files [Sa'id]"
  mark = each("’", "‘", "‛", "ʼ", "ʻ", "´", "`", "′", "＇")
  expect meaning(notes.replace("'", mark)) == meaning(notes)
}

// In lower case and composed, each of these has a style of apostrophe in it.
test "a voter's apostrophe is made plain even if it's inside another character" {
  (written, plain) = each(("\u{149}", "'n"), ("\u{1fef}", "'"), ("\u{1ffd}", "'"))
  expect parse("Late\nA\n b [A{written}]")[2].voters == ["a{plain}"]
}

test "a full stop doesn't split a cause" {
  svg = picture_of("Late\nStaff\n  Hiring freeze. [Ana]\nSystems\n  Hiring freeze [Bo]\n")
  expect cards_in(svg) == ["Staff", "1 Hiring freeze. 2", "Systems", "1 Hiring freeze 2"]
  expect words_in(group(svg, "key"))
    == "Best supported 1 Hiring freeze. 2 votes "
      + "Root causes under several headings 1 Hiring freeze. Under Staff · Systems"
}

test "a full stop doesn't split a heading or a voter, but a question mark makes another cause" {
  notes = "Late\nStaff\n  Hiring freeze. [Ana B.]\n  Hiring freeze? [Cy]\n"
    + "Systems\n  Hiring freeze. [Bo]\nStaff.\n  Hiring freeze [Ana B]\n"
  expect cards_in(picture_of(notes, 1))
    == ["Staff", "1 Hiring freeze. 2", "2 Hiring freeze? 1", "Systems", "1 Hiring freeze. 2"]
}

test "curly quotes and dashes don't split a cause or a voter" {
  first = "Late\nStaff\n  No \"fast-track\" desk [Jean-Luc]\n"
  expect picture_of("{first}  No “fast–track” desk [Jean\u{2011}Luc, Bo]\n")
    == picture_of("{first}  No \"fast-track\" desk [Bo]\n")
}

table Quote | text: Str {
  straight  | "\""
  opening   | "“"
  closing   | "”"
  low       | "„"
}

type Dash = u32 where it == 0x2d or 0x2010 <= it <= 0x2014

data Punctuation { quote: Quote, dash: Dash, stops: Stops }

// Gives the name a hyphen and quotes too, since the samples have few.
fn Punctuation.around(self, name: Str) -> Text {
  dash = Char.of(@dash) else panic("every dash is a character")
  "{name}{dash}{@quote.text}B{@quote.text}{@stops.text}"
}

fn punctuated(meeting: Meeting, styles: [Punctuation]) -> Text {
  var mentions = short_meeting(meeting)
  for index, edit mention in mentions {
    style = styles[index % styles.size]
    mention.text = style.around(mention.text)
    mention.voters = mention.voters.map(voter => style.around(voter))
  }

  notes_from(mentions)
}

test "full stops at the end, and the style of quotes and dashes, never change who or what is meant" (
  meeting: Meeting,
  styles: [Punctuation; 5],
) {
  plain = Punctuation { quote: :straight, dash: 0x2d, stops: :without }
  expect meaning(punctuated(meeting, styles)) == meaning(punctuated(meeting, [plain]))
}

test "other punctuation tells two wordings apart, and so does a full stop before the end" {
  signs = "!?,:;…。'\"-_/()«»\u{201f}―−".char_list().map(c => "{c}")
  wordings =
    ["ab", "a.b", ".ab", "ab.?"] + signs.flat_map(sign => ["ab{sign}", "a{sign}b", "{sign}ab"])
  expect parse("Late\nA\n {wordings.join("\n ")}")[2..].map(entry => entry.text) == wordings
}

test "spacing around punctuation doesn't split a heading, a cause or a voter" {
  notes = """
    Late
    IT / post
      Scan / print fails [J.R. Okoro, J. R. Okoro]
      Back log [Jo Ann, Joann]
    Staff
      Scan/print fails [J.R.Okoro]
    IT/post
      Backlog
    """
  expect report_on(notes, 3) == """
    Late

    Fix first
    1. #2 Back log [2 backers; drives IT / post]
    2. #1 Scan / print fails [1 backer; drives IT / post · Staff]

    Other roots
    3. #3 Backlog [0 backers; drives IT / post]

    Best supported
    #2 Back log [2 votes; a root]
    #1 Scan / print fails [1 vote; a root]

    """
}

table Symbol   | text: Str         | is_letter_or_digit: Bool {
  letter       | "a"               | true
  accented     | "é"               | true
  two_accents  | "q\u{301}\u{323}" | true
  hindi        | "की"              | true
  thai         | "กิ"               | true
  chinese      | "签"              | true
  digit        | "7"               | true
  arabic_digit | "٣"               | true
  numeral      | "Ⅳ"               | true
  stop         | "."               | false
  slash        | "/"               | false
  dash         | "–"               | false
  apostrophe   | "ʼ"               | false
  bracket      | "("               | false
  plus         | "+"               | false
  crossed_out  | "=\u{338}"        | false
  emoji        | "⚠\u{fe0f}"       | false
}

// The first letter keeps it from being a list mark or a tally.
fn spaced(symbols: [(Gap?, Symbol)]) -> Text {
  "Q" + symbols.map(((gap, symbol)) => "{gap?.text else ""}{symbol.text}").join("")
}

test "a gap tells headings, causes and voters apart only between two letters or digits" (
  symbols: List<(Gap?, Symbol)>,
) {
  for at, (gap, symbol) in symbols {
    var changed = copy symbols
    changed[at].0 = if gap is none { Gap.one } else { none }
    (first, second) = (spaced(symbols), spaced(changed))
    counts = symbol.is_letter_or_digit and (at == 0 or symbols[at - 1].1.is_letter_or_digit)
    expect parse("Late\n{first}\n{second}").size == 2 + Int(counts)

    [_, _, a, _, b] = parse("Late\nA\n {first} [{first}]\nB\n {second} [{second}]") else {
      panic("there are five lines")
    }

    expect (a.key != b.key) == counts and (a.voters != b.voters) == counts
    expect a.text == unicode.words(first).join(" ") and b.text == unicode.words(second).join(" ")
  }
}
