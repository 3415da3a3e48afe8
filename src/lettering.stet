// Measures and wraps text. An SVG can't ask its viewer how wide a font is, so this assumes
// Helvetica or Arial, and the drawing tells the viewer to fit each line to the width found here.
import unicode
import ./direction

pub data Font { size: Int, is_bold: Bool = false }

pub data Line { text: Text, width: Int }

pub data Paragraph { lines: List<Line>, font: Font }

// In thousandths of the font's size, from the space to the tilde.
const ascii_widths = [
  278, 278, 355, 556, 556, 889, 667, 191, 333, 333, 389, 584, 278, 333, 278, 278,
  556, 556, 556, 556, 556, 556, 556, 556, 556, 556, 278, 278, 584, 584, 584, 556,
  1015, 667, 667, 722, 722, 667, 611, 778, 722, 278, 500, 667, 556, 833, 722, 778,
  667, 778, 722, 667, 611, 722, 667, 944, 667, 667, 611, 278, 278, 278, 469, 556,
  333, 556, 556, 500, 556, 556, 278, 556, 556, 222, 222, 500, 222, 833, 556, 556,
  556, 556, 333, 500, 278, 556, 500, 722, 500, 500, 500, 334, 260, 334, 584,
]

const longest_whole_word = 30

// These put no spaces between their words.
const unspaced_scripts: List<unicode.Script> = [
  :han,
  :hiragana,
  :katakana,
  :bopomofo,
  :yi,
  :thai,
  :lao,
  :khmer,
  :myanmar,
  :tibetan,
  :tai_le,
  :new_tai_lue,
  :tai_tham,
  :tai_viet,
  :javanese,
  :balinese,
]

pub fn Font.line_height(self) -> Int { @size + 3 }

pub fn Font.line(self, text: Str) -> Line { Line { text, width: @scaled(thousandths(text)) } }

// Breaks at spaces, and inside a word only if it's wider than `max_width`. If part of a word has to
// stay whole, the paragraph grows to that part's width. The lines are made as even as they can be
// without adding one.
pub fn Font.wrap(self, text: Str, max_width: Int) -> Paragraph {
  chunks = unicode.words(direction.marked(text)).flat_map(word => @chunks_of(word, max_width))
  widest = @scaled(chunks.map(chunk => chunk.thousandths).max() else 0)
  var too_narrow = 0, enough = max(max_width, widest)
  fewest = @fill(chunks, enough).size
  while enough - too_narrow > 1 {
    middle = (too_narrow + enough) / 2
    if @fill(chunks, middle).size == fewest { enough = middle } else { too_narrow = middle }
  }

  lines = direction.carried_over(@fill(chunks, enough))
  Paragraph { lines: lines.map(line => @line(line)), font: self }
}

pub fn Paragraph.width(self) -> Int { @lines.map(line => line.width).max() else 0 }

pub fn Paragraph.height(self) -> Int { @lines.size * @font.line_height() }

// Text that stays on one line. `space` is what parts it from the chunk before, if they share one.
data Chunk { space: Text, text: Text, thousandths: Int }

fn Font.chunks_of(self, word: Str, max_width: Int) -> List<Chunk> {
  whole = Chunk { space: " ", text: word, thousandths: thousandths(word) }
  if @scaled(whole.thousandths) <= max_width { return [whole] }

  var chunks = parts_of(word)
    .flat_map(part => if is_too_long(part) { unicode.graphemes(part).list() } else { [part] })
    .map(text => { Chunk { space: "", text, thousandths: thousandths(text) } })

  chunks[0].space = " "
  chunks
}

// Parts a word after its hyphens, and around each character of a script that has no spaces. A
// hyphen at either end, such as a minus sign, stays with the word.
fn parts_of(word: Str) -> List<Str> {
  var parts = List<Str>(), start = 0, end = 0, previous: Str = ""
  for next in unicode.graphemes(word) {
    part = word[start..end]
    follows_hyphen = previous is "-" | "\u{2010}"
      and has_letter_or_digit(next)
      and unicode.graphemes(part).any(has_letter_or_digit)
    if part != "" and (follows_hyphen or is_unspaced(previous) or is_unspaced(next)) {
      parts.push(part)
      start = end
    }

    end += next.size
    previous = next
  }

  parts + [word[start..]]
}

// Punctuation is counted apart, so that a comma or quotes don't get a word cut.
fn is_too_long(part: Str) -> Bool {
  seen = unicode.graphemes(part).filter(text => not text.chars.all(unicode.is_default_ignorable))
  letters = seen.count(has_letter_or_digit)
  max(letters, seen.size - letters) > longest_whole_word
}

fn has_letter_or_digit(grapheme: Str) -> Bool {
  grapheme.chars.any(c => unicode.is_letter(c) or unicode.is_digit(c))
}

fn is_unspaced(grapheme: Str) -> Bool {
  grapheme.chars.any(c => unspaced_scripts.has(unicode.script(c)))
}

fn Font.fill(self, chunks: [Chunk], max_width: Int) -> List<Text> {
  var lines = List<Text>(), used = 0
  for chunk in chunks {
    used += chunk.space.size * ascii_widths[0] + chunk.thousandths
    if @scaled(used) <= max_width and not lines.is_empty() {
      lines[lines.size - 1].add("{chunk.space}{chunk.text}")
    } else {
      lines.push(chunk.text)
      used = chunk.thousandths
    }
  }

  lines
}

// Bold letters are about 8% wider.
fn Font.scaled(self, thousandths: Int) -> Int {
  (thousandths * @size * if @is_bold { 108 } else { 100 }).ceil_div(100_000)
}

// An accented letter is as wide as its plain one, and other scripts get a typical width.
fn thousandths(text: Str) -> Int {
  unicode.graphemes(unicode.nfd(text))
    .map(grapheme => {
      columns = unicode.display_width(grapheme)
      if columns == 1 { ascii_widths.get(Int(grapheme[0]) - 32) else 580 } else { 520 * columns }
    })
    .sum()
}
