import ./samples { Meeting, Phrase, Remark, Voter, depths, notes_of }
import ./viewer {
  all_between, card_figure, group, line_figure, look_of, number_in, numbers_in, touches, words_in,
}

fn svg_of(notes: Str) -> Text { draw(outline.parse(notes), 3) }

test "a cause shows the same number and the same votes in each place" {
  svg = svg_of("Late\nPeople\n Leave\n  Freeze [Ana, Bo]\nTools\n FREEZE [Bo, Cy]")
  expect words_in(group(svg, "head")) == "Late"
  expect [1, 2, 3, 4, 5].map(bone => words_in(group(svg, "card-{bone}")))
    == ["People", "1 Leave", "2 Freeze 3", "Tools", "2 FREEZE 3"]
}

test "a cause is highlighted in every place, and a tie at the cutoff highlights both" {
  notes = "Late\nA\n x [Ana]\n y [Ana, Bo]\n  z\nB\n x [Bo]\n w [Cy]\n  z\n  y"
  svg = draw(outline.parse(notes), 1)
  expect [2, 3, 4, 6, 7, 8, 9].map(bone => look_of(group(svg, "card-{bone}")))
    == ["gold diamond", "gold dashed", "diamond", "gold diamond", "", "diamond", "gold dashed"]
}

test "the key lists the highlighted causes, with the most votes first" {
  svg = svg_of("Late\nA\n x [Ana]\n y [Ana, Bo]\n  z\nB\n x\n w\n  y")
  expect words_in(group(svg, "key"))
    == "Best supported 2 y 2 votes 1 x 1 vote "
      + "Root causes under several headings 1 x Under A · B "
      + "Other causes that recur 2 y 2 places, under A · B"
}

test "the key leaves out what isn't in the picture" {
  expect words_in(group(svg_of("Late\nA\n x [Ana]"), "key")) == "Best supported 1 x 1 vote"
  expect not svg_of("Late\nA\n x").contains("id=\"key\"")
}

test "a problem with no headings is still a fish" {
  svg = svg_of("Late")
  expect svg.count("<line ") == 1 and svg.contains("id=\"head\"") and svg.contains("id=\"card-0\"")
}

test "the notes can't add markup" {
  svg = svg_of("</title><x>\n<x>\n R&D <x>")
  expect not svg.contains("<x>")
  expect words_in(group(svg, "card-2")) == "1 R&amp;D &lt;x&gt;"
}

// The tests below read the shapes back out of the SVG, and measure them as a viewer would draw
// them.

fn expect_only_family_touches(notes: Str) {
  entries = outline.parse(notes)
  svg = svg_of(notes)
  lines = List.filled_by(entries.size, bone => line_figure(svg, bone))
  outlines = List.filled_by(entries.size, bone => card_figure(svg, bone))
  for a, entry in entries {
    [from, to] = lines[a].points else panic("a line has two ends")
    if entry.depth % 2 == 0 {
      expect from.y == to.y and from.x != to.x
    } else {
      expect (to.y - from.y).abs() == 2.0 * (to.x - from.x).abs() and from.y != to.y
    }

    expect touches(lines[a], outlines[a])
    for b in 0..a {
      expect touches(lines[a], lines[b]) == entries[b].children.has(a)
      expect not touches(outlines[a], outlines[b])
      expect not touches(outlines[a], lines[b]) and not touches(lines[a], outlines[b])
    }
  }
}

fn expect_everything_in_its_place(notes: Str) {
  svg = svg_of(notes)
  [left, top, width, height] = numbers_in(svg, "viewBox") else panic("a viewBox has four numbers")
  for bone in 0..outline.parse(notes).size {
    card = card_figure(svg, bone)
    for p in card.points + line_figure(svg, bone).points {
      expect left < p.x < left + width and top < p.y < top + height

      // The head is to the right of this wedge.
      expect bone == 0 or p.x + p.y.abs() / 2.0 <= -10.0
    }

    for text in all_between(group(svg, "card-{bone}"), "<text", "</text>") {
      (x, y, size) = (number_in(text, "x"), number_in(text, "y"), number_in(text, "font-size"))
      for end in [x, x + number_in(text, "textLength")] {
        expect card.contains(Point { x: end, y: y - 0.8 * size })
        expect card.contains(Point { x: end, y: y + 0.25 * size })
      }
    }
  }
}

const visas: [u8] = embed "../examples/visas.txt"

test "the example's bones touch only their own family, and its words are inside their cards" {
  expect_only_family_touches(visas.utf8_lossy())
  expect_everything_in_its_place(visas.utf8_lossy())
}

test "as drawn, a bone touches only its parent and its children" (meeting: Meeting) {
  expect_only_family_touches(notes_of(meeting))
}

test "words stay in their cards, and cards stay on the page and off the head" (meeting: Meeting) {
  expect_everything_in_its_place(notes_of(meeting))
}

// The model below works from the generated remarks, and shares nothing with the program.

// A line of the notes, with the phrases that lead to it from its heading.
data Mention { path: List<Phrase>, voters: List<Voter> }

fn mentions_of(meeting: [Remark]) -> List<Mention> {
  var path = List<Phrase>(), mentions = List<Mention>()
  for index, depth in depths(meeting) {
    remark = meeting[index]
    path.truncate(depth - 1)
    path.push(if remark.phrase == :loud_freeze { :freeze } else { remark.phrase })
    mentions.push(Mention { path, voters: remark.voters })
  }

  mentions
}

fn is_place_of(path: [Phrase], cause: Phrase) -> Bool { path.size >= 2 and path.last() == cause }

fn model_votes(mentions: [Mention], cause: Phrase) -> Int {
  Voter.all.count(voter => mentions.any(m => is_place_of(m.path, cause) and m.voters.has(voter)))
}

type SmallTop = Int where 1 <= it <= 4

test "each card's number, votes and highlights match a plain model" (
  meeting: Meeting,
  top: SmallTop,
) {
  mentions = mentions_of(meeting)
  var bones = List<List<Phrase>>(), numbered = List<Phrase>()
  for mention in mentions {
    bones.push_unique(mention.path)
    if mention.path.size >= 2 { numbered.push_unique(mention.path[mention.path.size - 1]) }
  }

  cutoff =
    numbered.map(cause => model_votes(mentions, cause)).sorted().reversed().get(top - 1) else 0
  svg = draw(outline.parse(notes_of(meeting)), top)
  expect svg.count("<line ") == bones.size + 1
  for index, path in bones {
    if path.size < 2 { continue }

    cause = path[path.size - 1]
    votes = model_votes(mentions, cause)
    places = bones.filter(other => is_place_of(other, cause))
    is_explained = bones.any(other => is_place_of(other[..other.size - 1], cause))
    is_shared_root = not is_explained and places.any(other => other[0] != path[0])
    var looks = List<Text>()
    if votes > 0 and votes >= cutoff { looks.push("gold") }
    if places.size > 1 {
      looks.push(if is_shared_root { "diamond" } else { "dashed" })
    }

    card = group(svg, "card-{index + 1}")
    expect look_of(card) == looks.join(" ")
    expect words_in(card).cut(' ').0.to_int() == numbered.find(cause).map(at => at + 1)
    expect words_in(card.cut_text("<circle").1 else "") == if votes > 0 { "{votes}" } else { "" }
  }
}
