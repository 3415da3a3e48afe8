// Reads words and shapes back out of an SVG, and measures them as a viewer would draw them.
import ./canvas { Point }

// Returns what's between `opening` and `closing`, each time that they appear.
pub fn all_between(text: Str, opening: Str, closing: Str) -> List<Text> {
  parts = text.split_text(opening).list()
  parts[1..].map(part => "{part.cut_text(closing).0}")
}

pub fn group(svg: Str, id: Str) -> Text { all_between(svg, "<g id=\"{id}\"", "</g>")[0] }

pub fn lines_in(markup: Str) -> List<Text> {
  all_between(markup, "<text ", "</text>").map(text => "{text.cut('>').1 else ""}")
}

pub fn words_in(markup: Str) -> Text { lines_in(markup).join(" ") }

// Leaves out the tail.
fn card_groups(svg: Str) -> List<Text> {
  List.filled_by(svg.count("id=\"card-") - 1, index => group(svg, "card-{index + 1}"))
}

// The number, words and votes on each card, in the order of the notes.
pub fn cards_in(svg: Str) -> List<Text> { card_groups(svg).map(card => words_in(card)) }

// Leaves out the spaces, since a line may break inside a long word, and undoes any escapes.
pub fn unbroken(words: Str) -> Text {
  var plain = words.replace(" ", "")
  for (escape, character) in [("&lt;", "<"), ("&gt;", ">"), ("&quot;", "\""), ("&amp;", "&")] {
    plain = plain.replace(escape, character)
  }

  plain
}

// Leaves out the marks for direction, and any gap after a hyphen. A word that's cut anywhere else
// still has its gap.
pub fn rejoined(words: Str) -> Text {
  words.replace("\u{2067}", "").replace("\u{2069}", "").replace("- ", "-")
}

// Returns the words that a viewer lays out from right to left as a whole, with no spaces. It takes
// each line by itself, and goes from left to right except inside a right-to-left isolate.
pub fn words_from_the_right(markup: Str) -> Text {
  lines = all_between(markup, "<text ", "</text>")
  unbroken(lines.flat_map(line => all_between(line, "\u{2067}", "\u{2069}")).join(""))
}

// Describes a card by how it's drawn.
pub fn look_of(card: Str) -> Text {
  var looks = List<Text>()
  if card.contains("#ffd866") { looks.push("gold") }
  if card.contains("5 4") { looks.push("dashed") }
  if card.contains("<path") { looks.push("diamond") }
  if card.contains("class=\"star\"") { looks.push("star") }
  looks.join(" ")
}

// The look of each card, in the order of the notes.
pub fn looks_in(svg: Str) -> List<Text> { card_groups(svg).map(card => look_of(card)) }

// A line or a polygon, with half of its stroke's width.
pub data Figure { points: List<Point>, radius: F64 }

pub fn numbers_in(markup: Str, attribute: Str) -> List<F64> {
  value = all_between(markup, " {attribute}=\"", "\"").first() else return []
  numbers_of(value)
}

fn numbers_of(list: Str) -> List<F64> {
  list.replace(",", " ").words().map(word => word.to_float() else panic("not a number: {word}"))
}

fn points_of(numbers: [F64]) -> List<Point> {
  numbers.chunks(2).map(pair => Point { x: pair[0], y: pair[1] })
}

pub fn number_in(markup: Str, attribute: Str) -> F64 { numbers_in(markup, attribute)[0] }

pub fn line_figure(svg: Str, bone: Int) -> Figure {
  [line] = all_between(svg, "<line id=\"bone-{bone}\"", "/>") else panic("expected one line")
  ends = [1, 2].map(end => Point { x: number_in(line, "x{end}"), y: number_in(line, "y{end}") })
  Figure { points: ends, radius: number_in(line, "stroke-width") / 2.0 }
}

pub fn card_figure(svg: Str, bone: Int) -> Figure {
  polygon = all_between(group(svg, "card-{bone}"), "<polygon", "/>")[0]
  Figure {
    points: points_of(numbers_in(polygon, "points")),
    radius: (numbers_in(polygon, "stroke-width").first() else 1.0) / 2.0,
  }
}

pub fn star_figures(markup: Str) -> List<Figure> {
  all_between(markup, "<polygon class=\"star\"", "/>")
    .map(star => Figure { points: points_of(numbers_in(star, "points")), radius: 0.0 })
}

// Follows the first path in the markup, and cuts each curve into short lines.
pub fn path_figure(markup: Str) -> Figure {
  path = all_between(markup, "<path", "/>")[0]
  var steps = all_between(path, " d=\"", "\"")[0].trim_suffix("Z") + "", points = List<Point>()
  for command in "MLCQlh".chars { steps = steps.replace("{command}", ";{command}") }
  for step in steps.split(';').list()[1..] {
    numbers = numbers_of(step[1..])
    here = points.last() else Point { x: 0.0, y: 0.0 }
    match step[0] {
      'M' | 'L' => points.append(points_of(numbers))
      'C' | 'Q' => for n in 1..=24 {
        points.push(on_curve([here] + points_of(numbers), F64(n) / 24.0))
      }
      'l' => points.push(Point { x: here.x + numbers[0], y: here.y + numbers[1] })
      else => points.push(Point { x: here.x + numbers[0], y: here.y })
    }
  }

  points.dedup()
  if points.first() == points.last() { _ = points.pop() }
  Figure { points, radius: (numbers_in(path, "stroke-width").first() else 0.0) / 2.0 }
}

fn on_curve(controls: [Point], t: F64) -> Point {
  if controls.size == 1 { return controls[0] }
  (a, b) = (on_curve(controls[..controls.size - 1], t), on_curve(controls[1..], t))
  Point { x: a.x + t * (b.x - a.x), y: a.y + t * (b.y - a.y) }
}

// Returns the first circle in the markup.
pub fn circle_figure(markup: Str) -> Figure {
  circle = all_between(markup, "<circle", "/>")[0]
  (x, y, r) = (number_in(circle, "cx"), number_in(circle, "cy"), number_in(circle, "r"))
  angles = List.filled_by(24, n => F64(15 * n).to_radians())
  Figure { points: angles.map(a => Point { x: x + r * a.cos(), y: y + r * a.sin() }), radius: 0.0 }
}

fn box_figure(x: F64, y: F64, width: F64, height: F64) -> Figure {
  Figure {
    points: points_of([x, y, x + width, y, x + width, y + height, x, y + height]),
    radius: 0.0,
  }
}

// Returns the first rectangle in the markup, with its rounded corners.
pub fn rect_figure(markup: Str) -> Figure {
  rect = all_between(markup, "<rect", "/>")[0]
  (x, y, r) = (number_in(rect, "x"), number_in(rect, "y"), number_in(rect, "rx"))
  inner = box_figure(
    x + r,
    y + r,
    number_in(rect, "width") - 2.0 * r,
    number_in(rect, "height") - 2.0 * r,
  )
  points = List.filled_by(24, n => {
    (corner, angle) = (inner.points[n / 6], F64(15 * n + 187).to_radians())
    Point { x: corner.x + r * angle.cos(), y: corner.y + r * angle.sin() }
  })

  Figure { points, radius: 0.0 }
}

// Returns the diamonds and the rounded shapes that hold numbers.
pub fn badge_figures(markup: Str) -> List<Figure> {
  markup.lines()
    .filter(line => line.starts_with("<path") or line.contains(" rx=\"10\""))
    .map(line => if line.starts_with("<path") { path_figure(line) } else { rect_figure(line) })
}

// Takes a figure from a group to the page.
pub fn Figure.translated(self, markup: Str) -> Figure {
  [dx, dy] = numbers_of(all_between(markup, "translate(", ")")[0]) else panic("expected x and y")
  Figure { ..self, points: @points.map(p => Point { x: p.x + dx, y: p.y + dy }) }
}

pub fn page_figure(svg: Str) -> Figure {
  [x, y, width, height] = numbers_in(svg, "viewBox") else panic("a viewBox has four numbers")
  box_figure(x, y, width, height)
}

// Returns a box for each line of text, from the top of its capitals to the foot of its descenders.
pub fn text_figures(markup: Str) -> List<Figure> {
  all_between(markup, "<text", "</text>").map(text => {
    (x, y, size) = (number_in(text, "x"), number_in(text, "y"), number_in(text, "font-size"))
    box_figure(x, y - 0.8 * size, number_in(text, "textLength"), 1.05 * size)
  })
}

fn Figure.edges(self) -> List<(Point, Point)> {
  List.filled_by(@points.size, i => (@points[i], @points[(i + 1) % @points.size]))
}

fn turn(a: Point, b: Point, p: Point) -> F64 {
  (b.x - a.x) * (p.y - a.y) - (b.y - a.y) * (p.x - a.x)
}

pub fn Figure.contains(self, p: Point) -> Bool {
  @edges().count(((a, b)) => (a.y > p.y) != (b.y > p.y) and (turn(a, b, p) > 0.0) == (b.y > a.y))
      % 2
    == 1
}

fn distance_to_edge(p: Point, a: Point, b: Point) -> F64 {
  (dx, dy) = (b.x - a.x, b.y - a.y)
  along = (((p.x - a.x) * dx + (p.y - a.y) * dy) / (dx * dx + dy * dy)).clamp(0.0, 1.0)
  (a.x + along * dx - p.x).hypot(a.y + along * dy - p.y)
}

fn edges_are_within(first: Figure, second: Figure, near: F64) -> Bool {
  others = second.edges()
  first.edges().any(((a, b)) => others.any(((c, d)) => {
    crosses = turn(a, b, c) * turn(a, b, d) < 0.0 and turn(c, d, a) * turn(c, d, b) < 0.0
    crosses or distance_to_edge(a, c, d) < near or distance_to_edge(c, a, b) < near
  }))
}

fn are_within(first: Figure, second: Figure, room: F64) -> Bool {
  first.contains(second.points[0])
    or second.contains(first.points[0])
    or edges_are_within(first, second, first.radius + second.radius + room)
}

// Says whether less than two pixels of background show between them.
pub fn touches(first: Figure, second: Figure) -> Bool { are_within(first, second, 2.0) }

pub fn overlaps(first: Figure, second: Figure) -> Bool { are_within(first, second, 0.01) }

// Says whether all of `inner` is inside it, with two pixels to spare.
pub fn Figure.surrounds(self, inner: Figure) -> Bool {
  @contains(inner.points[0]) and not edges_are_within(self, inner, inner.radius + 2.0)
}

fn fill_of(markup: Str) -> Text { all_between(markup, " fill=\"#", "\"")[0] }

fn luminance(color: Str) -> F64 {
  [red, green, blue] = [0, 2, 4].map(at => {
    level = F64(color[at..at + 2].parse_digits(16) else panic("not a color: {color}")) / 255.0
    if level <= 0.04045 { level / 12.92 } else { ((level + 0.055) / 1.055).pow(2.4) }
  }) else panic("a color has three parts")

  0.2126 * red + 0.7152 * green + 0.0722 * blue
}

// The least contrast is the one that WCAG asks of lines and shapes.
pub fn stands_out(shape: Str, ground: Str) -> Bool {
  stroke = luminance(all_between(shape, " stroke=\"#", "\"")[0]) + 0.05
  (luminance(fill_of(ground)) + 0.05) / stroke >= 3.0
}

// The group's first shape is behind all of its words, apart from a number that follows its badge.
// The least contrast is the one that WCAG asks for.
fn expect_words_to_stand_out(markup: Str) {
  elements = markup.lines()
  for index, element in elements {
    if not element.starts_with("<text") { continue }

    is_on_badge = not badge_figures(elements[index - 1]).is_empty()
    ground = luminance(fill_of(if is_on_badge { elements[index - 1] } else { markup })) + 0.05
    letters = luminance(fill_of(element)) + 0.05
    expect letters / ground >= 4.5 or ground / letters >= 4.5
  }
}

// Each badge holds one number, and no other words overlap a badge or each other. A star is clear of
// them all.
pub fn expect_legible(markup: Str) {
  expect_words_to_stand_out(markup)
  (lines, badges) = (text_figures(markup), badge_figures(markup))

  // Other tests read words in the order of the file, so a paragraph's lines have to run down the
  // page.
  sizes = all_between(markup, " font-size=\"", "\"")
  for index in 1..lines.size {
    if sizes[index] == sizes[index - 1] {
      expect lines[index].points[0].y > lines[index - 1].points[0].y
    }
  }

  for index, line in lines {
    expect not lines[..index].any(other => overlaps(line, other))
  }

  for star in star_figures(markup) {
    expect not (lines + badges).any(other => touches(star, other))
  }

  for index, badge in badges {
    expect not badges[..index].any(other => overlaps(badge, other))
    [number] = lines.filter(line => overlaps(line, badge)) else panic("words overlap a badge")
    expect number.points.all(corner => badge.contains(corner))
  }
}
