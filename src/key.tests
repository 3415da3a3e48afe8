// These tests read the key out of a whole picture.
import ./model
import ./outline
import ./samples {
  Mention, Sentence, ShortSample, WideTop, each_large_meeting, notes_from, picture_of, text_of,
}
import ./viewer {
  all_between, badge_figures, card_figure, group, line_figure, look_of, number_in, page_figure,
  path_figure, rect_figure, rejoined, text_figures, touches, unbroken, words_in,
}

fn expect_the_key_in_its_place(notes: Str, is_traced: Bool = false) {
  entries = outline.parse(notes)
  svg = picture_of(notes, 3, is_traced)
  if not svg.contains("id=\"key\"") { return }

  markup = group(svg, "key")
  panel = rect_figure(markup)
  for figure in text_figures(markup) + badge_figures(markup) + viewer.star_figures(markup) {
    expect panel.surrounds(figure)
  }

  viewer.expect_legible(markup)

  placed = panel.translated(markup)
  expect page_figure(svg).surrounds(placed)
  expect not touches(placed, path_figure(group(svg, "head")))
  for bone in 0..entries.size {
    expect not touches(placed, line_figure(svg, bone))
      and not touches(placed, card_figure(svg, bone))
  }
}

test "the key is on the page and off the fish, and its words are on its panel" (
  sample: ShortSample,
  is_traced: Bool,
) {
  expect_the_key_in_its_place(sample.notes(), is_traced)
}

test "a large meeting's key is on the page and off the fish, and its words are on its panel" {
  notes = notes_from(each_large_meeting(each(0..3)))
  expect_the_key_in_its_place(notes, is_traced: each(false, true))
}

test "the key is in its place when it's wider than the fish, or the head is the lowest part" {
  problem = "word ".repeat(each(1, 300))
  expect_the_key_in_its_place("{problem}\nA\n x [Ana]\n y\n  z\nB\n x\n y")
}

test "numbers of six digits fit in every column of the key" {
  notes = "Late\nA\n #999999 x [Ana]\n #888888 y\n  #100000 z [Bo]\nB\n x\n y\n #777777 w [Cy]"
  expect_the_key_in_its_place(notes, is_traced: each(false, true))
}

test "every column grows to hold words of up to 30 characters" (
  cause: Sentence,
  heading: Sentence,
) {
  (x, a) = (text_of(cause), text_of(heading))
  notes = "Late\n- {a}\n - {x} [Ana]\n - y {x}\n  z\nB\n - {x}\n - y {x}"
  expect rejoined(words_in(group(picture_of(notes, 1, is_traced: true), "key"))) == rejoined(
    "Fix first 1 {x} Rank 1 · 1 backer Best supported 1 {x} 1 vote "
      + "Root causes under several headings 1 {x} Drives {a} · B 3 z Drives {a} · B "
      + "Other causes that recur 2 y {x} 2 places, under {a} · B"
  )
  expect_the_key_in_its_place(notes, is_traced: true)
}

test "the key lists the highlighted causes, with the most votes first" {
  svg = picture_of("Late\nA\n x [Ana]\n y [Ana, Bo]\n  z\nB\n x\n w\n  y")
  expect words_in(group(svg, "key"))
    == "Best supported 2 y 2 votes 1 x 1 vote "
      + "Root causes under several headings 1 x Under A · B "
      + "Other causes that recur 2 y 2 places, under A · B"
}

test "each sample in the key looks like the cards that its column lists" {
  key_markup = group(picture_of("Late\nA\n x [Ana]\n y\n  z\nB\n x\n y"), "key")
  samples_drawn = all_between(key_markup, "<polygon", "/>")
  expect samples_drawn.map(sample => (look_of(sample), number_in(sample, "stroke-width")))
    == [("gold", 1.0), ("", 3.0), ("dashed", 2.0)]
}

test "the key leaves out what isn't in the picture" {
  expect words_in(group(picture_of("Late\nA\n x [Ana]"), "key")) == "Best supported 1 x 1 vote"
  expect not picture_of("Late\nA\n x").contains("id=\"key\"")
}

test "a traced key starts with the roots to fix first, under the only star in it" {
  notes = "Late\nStaff\n  Too few officers [Ana, Bo]\n    Hiring freeze [Cy]\n"
    + "Systems\n  Too few officers [Ana]\n  Rework [Di]\n    Haste\n      Rework\n"
  markup = group(picture_of(notes, 2, is_traced: true), "key")
  expect words_in(markup)
    == "Fix first 2 Hiring freeze Rank 1 · 3 backers "
      + "3 Rework in a circle with 4 Haste Rank 2 · circle · 1 backer "
      + "Best supported 1 Too few officers 2 votes 2 Hiring freeze 1 vote 3 Rework 1 vote "
      + "Root causes under several headings 2 Hiring freeze Drives Staff · Systems "
      + "Other causes that recur 1 Too few officers 2 places, under Staff · Systems "
      + "3 Rework 2 places, under Systems"
  expect viewer.star_figures(markup).size == 1
  expect viewer.star_figures(markup.cut_text("Fix first").0).size == 1

  unranked = picture_of(notes, 0, is_traced: true)
  expect viewer.star_figures(unranked).is_empty() and not unranked.contains("Fix first")
}

fn modeled_key(mentions: [Mention], top: Int, is_traced: Bool) -> Text {
  bones = model.bones_of(mentions)
  modeled = model.marked_causes_of(mentions, top, is_traced)
  traced = if is_traced { model.roots_of(mentions, top) } else { [] }
  var best = "", roots = "", repeats = ""
  for cause in modeled.sorted_by(cause => (-cause.votes, cause.number)) {
    places = bones.filter(bone => model.is_place_of(bone.path, cause.topic))
    headings = bones
      .filter(bone => bone.path.size == 1 and places.any(place => place.path[0] == bone.path[0]))
      .map(bone => bone.text)
      .join(" · ")

    name = "{cause.number} {places[0].text}"
    if cause.is_best { best.add("{name} {cause.votes.with_noun("vote", "votes")} ") }
    if cause.is_shared_root
        and traced.first_where(root => root.numbers.has(cause.number)) is some(root) {
      roots.add("{name} Drives {root.headings.join(" · ")} ")
    } else if cause.is_shared_root {
      roots.add("{name} Under {headings} ")
    } else if cause.places > 1 {
      repeats.add("{name} {cause.places} places, under {headings} ")
    }
  }

  var words = if traced.any(root => root.is_first) { "Fix first " } else { "" }
  for root in traced.filter(root => root.is_first) {
    names = root.numbers.map(n => {
      "{n} {model.first_wording(mentions, model.cause_numbered(modeled, n).topic)}"
    })

    words.add("{names.join(" in a circle with ")} Rank {root.rank} · ")
    if root.is_circle { words.add("circle · ") }
    words.add("{root.backers.with_noun("backer", "backers")} ")
  }

  if best != "" { words.add("Best supported {best}") }
  if roots != "" { words.add("Root causes under several headings {roots}") }
  if repeats != "" { words.add("Other causes that recur {repeats}") }
  words
}

fn expect_the_key_to_match_the_model(mentions: [Mention], top: Int, is_traced: Bool) {
  svg = picture_of(notes_from(mentions), top, is_traced)
  words = if svg.contains("id=\"key\"") { words_in(group(svg, "key")) } else { "" }
  expect unbroken(words) == unbroken(modeled_key(mentions, top, is_traced))
}

test "a short meeting's key matches a plain model" (
  sample: ShortSample,
  top: WideTop,
  is_traced: Bool,
) {
  expect_the_key_to_match_the_model(sample.mentions(), top, is_traced)
}

test "a large meeting's key matches a plain model" (seed: u16, top: WideTop) {
  expect_the_key_to_match_the_model(each_large_meeting(seed), top, is_traced: each(false, true))
}
