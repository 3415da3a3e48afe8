// Measures and wraps text. An SVG can't ask its viewer how wide a font is, so this assumes
// Helvetica or Arial, and the drawing tells the viewer to fit each line to the width found here.
import unicode
import ./direction

pub data Font { size: Int, is_bold: Bool = false }

pub data Line { text: Text, width: Int }

pub data Paragraph { lines: List<Line>, font: Font }

// In thousandths of the font's size, from the space to the tilde.
const ascii_widths = [
  278, 278, 355, 556, 556, 889, 667, 191, 333, 333, 389, 584, 278, 333, 278, 278,
  556, 556, 556, 556, 556, 556, 556, 556, 556, 556, 278, 278, 584, 584, 584, 556,
  1015, 667, 667, 722, 722, 667, 611, 778, 722, 278, 500, 667, 556, 833, 722, 778,
  667, 778, 722, 667, 611, 722, 667, 944, 667, 667, 611, 278, 278, 278, 469, 556,
  333, 556, 556, 500, 556, 556, 278, 556, 556, 222, 222, 500, 222, 833, 556, 556,
  556, 556, 333, 500, 278, 556, 500, 722, 500, 500, 500, 334, 260, 334, 584,
]

pub fn Font.line_height(self) -> Int { @size + 3 }

pub fn Font.line(self, text: Str) -> Line { Line { text, width: @scaled(thousandths(text)) } }

// Breaks at spaces, and inside a word only if it's wider than `max_width`. The lines are made as
// even as they can be without adding one.
pub fn Font.wrap(self, text: Str, max_width: Int) -> Paragraph {
  chunks = unicode.words(direction.marked(text)).flat_map(word => @chunks_of(word, max_width))
  fewest = @fill(chunks, max_width).size
  var too_narrow = 0, enough = max_width
  while enough - too_narrow > 1 {
    middle = (too_narrow + enough) / 2
    if @fill(chunks, middle).size == fewest { enough = middle } else { too_narrow = middle }
  }

  lines = direction.carried_over(@fill(chunks, enough))
  Paragraph { lines: lines.map(line => @line(line)), font: self }
}

pub fn Paragraph.width(self) -> Int { @lines.map(line => line.width).max() else 0 }

pub fn Paragraph.height(self) -> Int { @lines.size * @font.line_height() }

// Text that stays on one line. `space` is what parts it from the chunk before, if they share one.
data Chunk { space: Text, text: Text, thousandths: Int }

fn Font.chunks_of(self, word: Str, max_width: Int) -> List<Chunk> {
  whole = Chunk { space: " ", text: word, thousandths: thousandths(word) }
  if @scaled(whole.thousandths) <= max_width { return [whole] }

  var chunks = unicode.graphemes(word)
    .map(text => { Chunk { space: "", text, thousandths: thousandths(text) } })

  chunks[0].space = " "
  chunks
}

fn Font.fill(self, chunks: [Chunk], max_width: Int) -> List<Text> {
  var lines = List<Text>(), used = 0
  for chunk in chunks {
    used += chunk.space.size * ascii_widths[0] + chunk.thousandths
    if @scaled(used) <= max_width and not lines.is_empty() {
      lines[lines.size - 1].add("{chunk.space}{chunk.text}")
    } else {
      lines.push(chunk.text)
      used = chunk.thousandths
    }
  }

  lines
}

// Bold letters are about 8% wider.
fn Font.scaled(self, thousandths: Int) -> Int {
  (thousandths * @size * if @is_bold { 108 } else { 100 }).ceil_div(100_000)
}

// An accented letter is as wide as its plain one, and other scripts get a typical width.
fn thousandths(text: Str) -> Int {
  unicode.graphemes(unicode.nfd(text))
    .map(grapheme => {
      columns = unicode.display_width(grapheme)
      if columns == 1 { ascii_widths.get(Int(grapheme[0]) - 32) else 580 } else { 520 * columns }
    })
    .sum()
}
