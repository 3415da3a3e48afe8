// Keeps Arabic, Hebrew and the like in order. A viewer takes each line of an SVG to run from left
// to right, and would put the words on either side of a Latin one the wrong way round.
import unicode

// Unicode's invisible marks for the start and the end of text that has a direction of its own.
const from_the_right = '\u{2067}'
const openings = ['\u{2066}', from_the_right, '\u{2068}']
const closing = '\u{2069}'

// Text runs the way that its first letter does.
pub fn marked(text: Str) -> Text {
  first = text.char_list().first_where(unicode.is_letter) else return text
  if is_from_the_right(first) { "{from_the_right}{text}{closing}" } else { text }
}

// A mark lasts only to the end of its line, so this repeats it on the lines that its text wraps to.
pub fn carried_over(lines: [Text]) -> List<Text> {
  var carried = List<Text>(), open = List<Char>()
  for line in lines {
    carried.push(if open.first() is some(mark) { "{mark}{line}" } else { line })
    for c in line.chars {
      if openings.has(c) { open.push(c) }
      if c == closing { _ = open.pop() }
    }
  }

  carried
}

fn is_from_the_right(letter: Char) -> Bool {
  unicode.script(letter) is :arabic | :hebrew | :syriac | :thaana | :nko | :adlam | :hanifi_rohingya
}
