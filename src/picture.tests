import ./model
import ./samples {
  Meeting, Mention, Sentence, ShortSample, SmallTop, each_large_meeting, long_meeting, notes_from,
  notes_of, picture_of, text_of,
}
import ./viewer {
  Figure, all_between, card_figure, cards_in, group, line_figure, lines_in, look_of, looks_in,
  number_in, overlaps, rejoined, touches, unbroken, words_in,
}

test "a cause shows the same number and the same votes in each place" {
  svg = picture_of("Late\nPeople\n Leave\n  Freeze [Ana, Bo]\nTools\n FREEZE [Bo, Cy]")
  expect words_in(group(svg, "head")) == "Late"
  expect [1, 2, 3, 4, 5].map(bone => words_in(group(svg, "card-{bone}")))
    == ["People", "1 Leave", "2 Freeze 3", "Tools", "2 FREEZE 3"]
}

test "a written number is on each of its cause's cards, and in the key" {
  notes = "Late\nStaff\n  #7 Hiring freeze [Ana]\nSystems\n  Hiring freeze\n"
  svg = picture_of(notes, 3, is_traced: true)
  expect cards_in(svg) == ["Staff", "7 Hiring freeze 1", "Systems", "7 Hiring freeze 1"]
  expect words_in(group(svg, "key"))
    == "Fix first 7 Hiring freeze Rank 1 · 1 backer Best supported 7 Hiring freeze 1 vote "
      + "Root causes under several headings 7 Hiring freeze Drives Staff · Systems"
}

test "a problem with no headings is still a fish" {
  svg = picture_of("Late")
  expect svg.count("<line ") == 1 and svg.contains("id=\"head\"") and svg.contains("id=\"card-0\"")
}

test "cards are drawn over the ends of the lines" {
  (_, from_first_card) = picture_of("Late\nA\n x\n  y\nB\n z").cut_text("id=\"card-")
  expect from_first_card is some(rest) and not rest.contains("<line ")
}

test "an ordinary word isn't cut, in the head or on a card" {
  svg = picture_of(
    "Delays at the Consulate-General\nStaff\n  Rework\n    Telecommunications outage\n"
      + "    Non-machine-readable passports\n"
  )
  expect lines_in(group(svg, "head")) == ["Delays at the", "Consulate-", "General"]
  expect lines_in(group(svg, "card-3")) == ["2", "Telecommunications", "outage"]
  expect lines_in(group(svg, "card-4")) == ["3", "Non-machine-", "readable", "passports"]
}

test "the notes can't add markup" {
  svg = picture_of("</title><x>\n<x>\n R&D <x>")
  expect not svg.contains("<x>")
  expect words_in(group(svg, "card-2")) == "1 R&amp;D &lt;x&gt;"
}

// The tests below read the shapes back out of the SVG, and measure them as a viewer would draw
// them.

test "the fourth why has a smaller bone than the third" {
  svg = picture_of("Late\nA\n first\n  second\n   third\n    fourth")
  expect line_figure(svg, 5).radius < line_figure(svg, 4).radius
}

fn expect_only_family_touches(notes: Str, is_traced: Bool = false) {
  entries = outline.parse(notes)
  svg = picture_of(notes, 3, is_traced)
  lines = List.filled_by(entries.size, bone => line_figure(svg, bone))
  outlines = List.filled_by(entries.size, bone => card_figure(svg, bone))
  for a, entry in entries {
    [from, to] = lines[a].points else panic("a line has two ends")
    if entry.depth % 2 == 0 {
      expect from.y == to.y and from.x != to.x
    } else {
      expect (to.y - from.y).abs() == 2.0 * (to.x - from.x).abs() and from.y != to.y
    }

    expect touches(lines[a], outlines[a])
    for b in 0..a {
      expect touches(lines[a], lines[b]) == entries[b].children.has(a)
      expect not touches(outlines[a], outlines[b])
      expect not touches(outlines[a], lines[b]) and not touches(lines[a], outlines[b])
    }
  }
}

fn expect_nothing_over_the_words(markup: Str, card: Figure) {
  viewer.expect_legible(markup)
  for badge in viewer.badge_figures(markup) { expect badge.points.all(p => card.contains(p)) }
  stars = viewer.star_figures(markup)
  expect stars.all(star => card.surrounds(star))
  if markup.contains("<circle") {
    dot = viewer.circle_figure(markup)
    expect not stars.any(star => touches(star, dot))
    expect card.surrounds(dot) and not viewer.text_figures(markup).any(line => overlaps(line, dot))
  }
}

fn expect_everything_in_its_place(notes: Str, is_traced: Bool = false) {
  svg = picture_of(notes, 3, is_traced)
  page = viewer.page_figure(svg)
  for bone in 0..outline.parse(notes).size {
    (card, line) = (card_figure(svg, bone), line_figure(svg, bone))
    expect page.surrounds(card) and page.surrounds(line)

    // The head is to the right of this wedge.
    for p in card.points + line.points { expect bone == 0 or p.x + p.y.abs() / 2.0 <= -10.0 }

    markup = group(svg, "card-{bone}")
    for text in viewer.text_figures(markup) { expect text.points.all(p => card.contains(p)) }
    expect_nothing_over_the_words(markup, card)
  }
}

const visas: [u8] = embed "../examples/visas.txt"

test "the example's bones touch only their own family, and its words are inside their cards" {
  expect_only_family_touches(visas.utf8_lossy())
  expect_everything_in_its_place(visas.utf8_lossy())
}

test "the picture is an SVG with a title, and a background that's behind everything" {
  svg = picture_of(visas.utf8_lossy())
  [root, title, background, ..] = svg.lines() else panic("an SVG has several lines")
  expect root.starts_with("<svg xmlns=\"http://www.w3.org/2000/svg\" ")
  expect title == "<title>Visa applications are decided late</title>"
  expect background.starts_with("<rect ")

  // The other tests measure the bones and the groups, so there mustn't be anything else.
  outside_groups = all_between(svg, "</g>\n", "<g ").join("")
  expect outside_groups == "</svg>\n"
  expect svg.cut_text("<g ").0.lines()[3..].all(line => line.starts_with("<line id=\"bone-"))

  // They also take each line of text to be as wide as it says.
  expect svg.count("<text ") == svg.count(" lengthAdjust=\"spacingAndGlyphs\"")
}

test "bones and the borders of recurring causes stand out from the background" {
  svg = picture_of(notes_from(long_meeting(0)))
  background = all_between(svg, "<rect", "/>")[0]
  borders =
    all_between(svg, "<polygon", "/>").filter(shape => number_in(shape, "stroke-width") > 1.0)
  expect borders.any(border => look_of(border).contains("dashed"))
  for shape in all_between(svg, "<line", "/>") + borders {
    expect viewer.stands_out(shape, background)
  }
}

test "as drawn, a bone touches only its parent and its children" (
  sample: ShortSample,
  is_traced: Bool,
) {
  expect_only_family_touches(sample.notes(), is_traced)
}

test "words and stars stay in their cards, and cards stay on the page and off the head" (
  sample: ShortSample,
  is_traced: Bool,
) {
  expect_everything_in_its_place(sample.notes(), is_traced)
}

test "a large meeting's bones touch only their own family, and its words are inside their cards" {
  (notes, is_traced) = (notes_from(each_large_meeting(each(0..3))), each(false, true))
  expect_only_family_touches(notes, is_traced)
  expect_everything_in_its_place(notes, is_traced)
}

test "words of any length keep off a card's number and its votes, on both sides of the spine" {
  text = each("late ", "WWW ", "Aufenthalt", "签证").repeat(each(1..16))
  voters = List.filled_by(each(1, 100), n => "Voter {n}").join(", ")
  cause = "{text} [{voters}]"
  expect_everything_in_its_place("Late\nA\n {cause}\n b\n  {cause}\nB\n {cause}\n b\n  {cause}")
  expect_everything_in_its_place("Late\nA\n {cause}\n  {cause}\nB\n {cause}\n  {cause}")
}

test "every card grows to hold words of up to 30 characters" (sentence: Sentence, is_traced: Bool) {
  text = text_of(sentence)
  notes = "Late\n- {text}\n - {text} [Ana]\nB\n b\n  - {text}"
  expect cards_in(picture_of(notes, 3, is_traced)).map(words => rejoined(words))
    == [text, "1 {text} 1", "B", "2 b", "1 {text} 1"].map(words => rejoined(words))
  expect_only_family_touches(notes, is_traced)
  expect_everything_in_its_place(notes, is_traced)
}

test "a star keeps off words of any length, with or without votes, on both sides of the spine" {
  text = each("late ", "WWW ", "Aufenthalt", "签证").repeat(each(1..16))
  cause = "{text} [{List.filled_by(each(0, 1, 100), n => "Voter {n}").join(", ")}]"
  notes = "Late\nA\n {cause}\n b [Ana]\n  {cause}\nB\n {cause}\n b\n  {cause}"
  expect looks_in(picture_of(notes, 3, is_traced: true)).count(look => look.ends_with("star")) == 4
  expect_everything_in_its_place(notes, is_traced: true)
}

fn expect_cards_to_match_the_model(mentions: [Mention], top: Top, is_traced: Bool) {
  bones = model.bones_of(mentions)
  modeled = model.marked_causes_of(mentions, top, is_traced)
  svg = picture_of(notes_from(mentions), top, is_traced)
  expect svg.count("<line ") == bones.size + 1 and svg.count("id=\"card-") == bones.size + 1
  for index, bone in bones {
    card = group(svg, "card-{index + 1}")
    cause = modeled.first_where(cause => model.is_place_of(bone.path, cause.topic)) else {
      expect look_of(card) == "" and unbroken(words_in(card)) == unbroken(bone.text)
      continue
    }

    (before_dot, after_dot) = card.cut_text("<circle")
    (number, words) = words_in(before_dot).cut(' ')
    expect look_of(card) == cause.look()
    expect number.to_int() == cause.number
    expect unbroken(words else "") == unbroken(bone.text)
    expect words_in(after_dot else "") == if cause.votes > 0 { "{cause.votes}" } else { "" }
  }
}

test "the words, number, votes and highlights of a short meeting's cards match a plain model" (
  sample: ShortSample,
  top: SmallTop,
  is_traced: Bool,
) {
  expect_cards_to_match_the_model(sample.mentions(), top, is_traced)
}

test "a large meeting's cards match a plain model" (seed: u16, top: SmallTop) {
  expect_cards_to_match_the_model(each_large_meeting(seed), top, is_traced: each(false, true))
}

test "each card of a long chain shows its own words" {
  chain = List.filled_by(30, n => "{" ".repeat(n)}Step {n}").join("\n")
  svg = picture_of("Late\n{chain}")
  for n in 1..30 {
    expect words_in(group(svg, "card-{n + 1}")) == "{n} Step {n}"
  }
}

fn expect_bones_in_order(notes: Str) {
  entries = outline.parse(notes)
  svg = picture_of(notes)
  ends = List.filled_by(entries.size, bone => line_figure(svg, bone).points)
  if entries.size > 1 { expect ends[1].all(end => end.y <= 0.0) }
  for bone, entry in entries {
    // The head is at the origin, and every bone grows away from it.
    reaches = ([bone] + entry.children).map(line => {
      ends[line].map(end => -end.x).min() else panic("a line has ends")
    })

    expect every i in 1..reaches.size { reaches[i - 1] < reaches[i] }
  }
}

test "the first rib is above the spine, and bones keep their written order from the base" (
  sample: ShortSample,
  seed: u16,
) {
  expect_bones_in_order(each(sample.notes(), notes_from(each_large_meeting(seed))))
}

fn expect_ever_smaller_bones(notes: Str) {
  svg = picture_of(notes)
  for bone, entry in outline.parse(notes) {
    radius = line_figure(svg, bone).radius
    for child in entry.children { expect 0.5 <= line_figure(svg, child).radius < radius }
  }
}

test "each bone is thinner than the one it explains, and at least a pixel thick" (
  meeting: Meeting,
) {
  expect_ever_smaller_bones(notes_of(meeting))
}

test "bones keep getting thinner down a long chain" {
  expect_ever_smaller_bones(List.filled_by(100, n => "{" ".repeat(n)}Step {n}").join("\n"))
}
