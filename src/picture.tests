fn svg_of(notes: Str) -> Text { draw(outline.parse(notes)) }

// Returns what's between `opening` and `closing`, each time that they appear.
fn all_between(text: Str, opening: Str, closing: Str) -> List<Text> {
  parts = text.split_text(opening).list()
  parts[1..].map(part => "{part.cut_text(closing).0}")
}

fn group(svg: Str, id: Str) -> Text { all_between(svg, "<g id=\"{id}\"", "</g>")[0] }

fn words_in(markup: Str) -> Text {
  all_between(markup, "<text ", "</text>").map(text => text.cut('>').1 else "").join(" ")
}

test "a cause shows the same number and the same votes in each place" {
  svg = svg_of("Late\nPeople\n Leave\n  Freeze [Ana, Bo]\nTools\n FREEZE [Bo, Cy]")
  expect words_in(group(svg, "head")) == "Late"
  expect [1, 2, 3, 4, 5].map(bone => words_in(group(svg, "card-{bone}")))
    == ["People", "1 Leave", "2 Freeze 3", "Tools", "2 FREEZE 3"]
}

test "a problem with no headings is still a fish" {
  svg = svg_of("Late")
  expect svg.count("<line ") == 1 and svg.contains("id=\"head\"") and svg.contains("id=\"card-0\"")
}

test "the notes can't add markup" {
  svg = svg_of("</title><x>\n<x>\n R&D <x>")
  expect not svg.contains("<x>")
  expect words_in(group(svg, "card-2")) == "1 R&amp;D &lt;x&gt;"
}
