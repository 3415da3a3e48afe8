// These tests read the key out of a whole picture.
import ./model
import ./outline
import ./picture
import ./samples {
  Meeting, Mention, long_meeting, notes_from, notes_of, picture_of, short_meeting, sparse_meeting,
}
import ./viewer {
  badge_figures, card_figure, group, line_figure, page_figure, path_figure, rect_figure,
  text_figures, touches, unbroken, words_in,
}

fn expect_the_key_in_its_place(notes: Str) {
  entries = outline.parse(notes)
  svg = picture.draw(entries, 3)
  if not svg.contains("id=\"key\"") { return }

  markup = group(svg, "key")
  panel = rect_figure(markup)
  for figure in text_figures(markup) + badge_figures(markup) { expect panel.surrounds(figure) }
  viewer.expect_legible(markup)

  placed = panel.translated(markup)
  expect page_figure(svg).surrounds(placed)
  expect not touches(placed, path_figure(group(svg, "head")))
  for bone in 0..entries.size {
    expect not touches(placed, line_figure(svg, bone))
      and not touches(placed, card_figure(svg, bone))
  }
}

test "the key is on the page and off the fish, and its words are on its panel" (meeting: Meeting) {
  expect_the_key_in_its_place(notes_of(meeting))
}

test "a long meeting's key is in its place too" {
  expect_the_key_in_its_place(notes_from(long_meeting(each(0..3))))
}

test "the key is in its place when it's wider than the fish, or the head is the lowest part" {
  problem = "word ".repeat(each(1, 300))
  expect_the_key_in_its_place("{problem}\nA\n x [Ana]\n y\n  z\nB\n x\n y")
}

fn modeled_key(mentions: [Mention], top: Int, is_traced: Bool) -> Text {
  bones = model.bones_of(mentions)
  modeled = if is_traced {
    model.traced_causes_of(mentions, top)
  } else {
    model.causes_of(mentions, top)
  }

  traced = if is_traced { model.roots_of(mentions, top) } else { [] }
  var best = "", roots = "", repeats = ""
  for cause in modeled.sorted_by(cause => (-cause.votes, cause.number)) {
    places = bones.filter(bone => model.is_place_of(bone.path, cause.topic))
    headings = bones
      .filter(bone => bone.path.size == 1 and places.any(place => place.path[0] == bone.path[0]))
      .map(bone => bone.text)
      .join(" · ")

    name = "{cause.number} {places[0].text}"
    if cause.is_best { best.add("{name} {cause.votes.with_noun("vote", "votes")} ") }
    if cause.is_shared_root
        and traced.first_where(root => root.numbers.has(cause.number)) is some(root) {
      roots.add("{name} Drives {root.headings.join(" · ")} ")
    } else if cause.is_shared_root {
      roots.add("{name} Under {headings} ")
    } else if cause.places > 1 {
      repeats.add("{name} {cause.places} places, under {headings} ")
    }
  }

  var words = ""
  if best != "" { words.add("Best supported {best}") }
  if roots != "" { words.add("Root causes under several headings {roots}") }
  if repeats != "" { words.add("Other causes that recur {repeats}") }
  words
}

fn expect_the_key_to_match_the_model(mentions: [Mention], top: Int, is_traced: Bool = false) {
  svg = picture_of(notes_from(mentions), top, is_traced)
  words = if svg.contains("id=\"key\"") { words_in(group(svg, "key")) } else { "" }
  expect unbroken(words) == unbroken(modeled_key(mentions, top, is_traced))
}

type SmallTop = Int where 1 <= it <= 20

test "the key's words match a plain model" (meeting: Meeting, seed: u16, top: SmallTop) {
  expect_the_key_to_match_the_model(short_meeting(meeting), top)
  expect_the_key_to_match_the_model(long_meeting(seed), top)
}

test "a traced picture's key matches the model too" (meeting: Meeting, seed: u16, top: SmallTop) {
  expect_the_key_to_match_the_model(short_meeting(meeting), top, is_traced: true)
  expect_the_key_to_match_the_model(sparse_meeting(seed), top, is_traced: true)
}
