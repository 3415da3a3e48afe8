// Reads words and shapes back out of an SVG, and measures them as a viewer would draw them.
import ./canvas { Point }

// Returns what's between `opening` and `closing`, each time that they appear.
pub fn all_between(text: Str, opening: Str, closing: Str) -> List<Text> {
  parts = text.split_text(opening).list()
  parts[1..].map(part => "{part.cut_text(closing).0}")
}

pub fn group(svg: Str, id: Str) -> Text { all_between(svg, "<g id=\"{id}\"", "</g>")[0] }

pub fn words_in(markup: Str) -> Text {
  all_between(markup, "<text ", "</text>").map(text => text.cut('>').1 else "").join(" ")
}

// Leaves out the spaces, since a line may break inside a long word, and undoes any escapes.
pub fn unbroken(words: Str) -> Text {
  var plain = words.replace(" ", "")
  for (escape, character) in [("&lt;", "<"), ("&gt;", ">"), ("&quot;", "\""), ("&amp;", "&")] {
    plain = plain.replace(escape, character)
  }

  plain
}

// Describes a card by how it's drawn.
pub fn look_of(card: Str) -> Text {
  var looks = List<Text>()
  if card.contains("#ffd866") { looks.push("gold") }
  if card.contains("5 4") { looks.push("dashed") }
  if card.contains("<path") { looks.push("diamond") }
  looks.join(" ")
}

// A line or a polygon, with half of its stroke's width.
pub data Figure { points: List<Point>, radius: F64 }

pub fn numbers_in(markup: Str, attribute: Str) -> List<F64> {
  value = all_between(markup, " {attribute}=\"", "\"").first() else return []
  value.replace(",", " ").words().map(word => word.to_float() else panic("not a number: {word}"))
}

pub fn number_in(markup: Str, attribute: Str) -> F64 { numbers_in(markup, attribute)[0] }

pub fn line_figure(svg: Str, bone: Int) -> Figure {
  [line] = all_between(svg, "<line id=\"bone-{bone}\"", "/>") else panic("expected one line")
  ends = [1, 2].map(end => Point { x: number_in(line, "x{end}"), y: number_in(line, "y{end}") })
  Figure { points: ends, radius: number_in(line, "stroke-width") / 2.0 }
}

pub fn card_figure(svg: Str, bone: Int) -> Figure {
  polygon = all_between(group(svg, "card-{bone}"), "<polygon", "/>")[0]
  Figure {
    points: numbers_in(polygon, "points").chunks(2).map(pair => Point { x: pair[0], y: pair[1] }),
    radius: (numbers_in(polygon, "stroke-width").first() else 1.0) / 2.0,
  }
}

fn Figure.edges(self) -> List<(Point, Point)> {
  List.filled_by(@points.size, i => (@points[i], @points[(i + 1) % @points.size]))
}

fn turn(a: Point, b: Point, p: Point) -> F64 {
  (b.x - a.x) * (p.y - a.y) - (b.y - a.y) * (p.x - a.x)
}

pub fn Figure.contains(self, p: Point) -> Bool {
  @edges().count(((a, b)) => (a.y > p.y) != (b.y > p.y) and (turn(a, b, p) > 0.0) == (b.y > a.y))
      % 2
    == 1
}

fn distance_to_edge(p: Point, a: Point, b: Point) -> F64 {
  (dx, dy) = (b.x - a.x, b.y - a.y)
  along = (((p.x - a.x) * dx + (p.y - a.y) * dy) / (dx * dx + dy * dy)).clamp(0.0, 1.0)
  (a.x + along * dx - p.x).hypot(a.y + along * dy - p.y)
}

// Says whether less than two pixels of background show between them.
pub fn touches(first: Figure, second: Figure) -> Bool {
  near = first.radius + second.radius + 2.0
  if first.contains(second.points[0]) or second.contains(first.points[0]) { return true }
  first.edges().any(((a, b)) => second.edges().any(((c, d)) => {
    crosses = turn(a, b, c) * turn(a, b, d) < 0.0 and turn(c, d, a) * turn(c, d, b) < 0.0
    crosses or distance_to_edge(a, c, d) < near or distance_to_edge(c, a, b) < near
  }))
}
