// These tests measure the head in a whole picture.
import ./outline
import ./picture
import ./samples { Meeting, Phrase, Sentence, notes_of, text_of }
import ./viewer {
  card_figure, circle_figure, group, line_figure, page_figure, path_figure, rejoined, text_figures,
  touches, unbroken, words_in,
}

// `notes` has a problem of its own, which this replaces.
fn expect_a_sound_head(problem: Str, notes: Str) {
  entries = outline.parse("- {problem}\n{notes.cut('\n').1 else ""}")
  svg = picture.draw(entries, 3)
  markup = group(svg, "head")
  (head, eye) = (path_figure(markup), circle_figure(markup))
  expect unbroken(rejoined(words_in(markup))) == unbroken(problem)
  viewer.expect_legible(markup)
  expect head.surrounds(eye)
  for line in text_figures(markup) { expect head.surrounds(line) and not touches(line, eye) }

  expect page_figure(svg).surrounds(head)
  for bone in 0..entries.size {
    expect touches(head, line_figure(svg, bone)) == (bone == 0)
    expect not touches(head, card_figure(svg, bone))
  }
}

type Problem = List<Phrase> where 1 <= it.size <= 12

test "the head holds the problem's words, and touches only the spine" (
  problem: Problem,
  meeting: Meeting,
) {
  expect_a_sound_head(problem.map(phrase => phrase.text).join(" "), notes_of(meeting))
}

// A narrow card lets the first rib on each side come as close to the head as any can.
const close_ribs = "Late\ni\n a\n b\n c\n d\n e\nl\n a\n b\n c\n d\n e"

test "the head grows to hold words of up to 30 characters" (sentence: Sentence) {
  problem = text_of(sentence)
  svg = picture.draw(outline.parse("- {problem}"), 3)
  expect rejoined(words_in(group(svg, "head"))) == rejoined(problem)
  expect_a_sound_head(problem, close_ribs)
}

test "a problem of any length fits its head, which stays on the page and off the first ribs" {
  word = each("i", "late", "WWWWWWWW", "Aufenthaltserlaubnis", "签证申请延误")
  count = each(1, 2, 3, 4, 5, 6, 8, 12, 20, 50, 2000)
  expect_a_sound_head(
    List.filled(count, "{word}").join(" "),
    each("Late", "Late\ni\nl", close_ribs),
  )
}
