import random
import ./ranking
import ./samples { Meeting, notes_from, short_meeting, sparse_meeting }

fn causes_in(notes: Str) -> Map<Text, Cause> { gather(outline.parse(notes)) }

test "a cause in several places has one number, however it's capitalized or spaced" {
  causes = causes_in("Late\nPeople\n Café shut\n  Freeze\nTools\n Scanner\n CAFE\u{301}   shut")
  expect causes.values().map(cause => "{cause.number} {cause.text} x{cause.places}")
    == ["1 Café shut x2", "2 Freeze x1", "3 Scanner x1"]
}

test "the problem and the headings aren't causes, even if a cause has the same words" {
  causes = causes_in("Late\nPeople\n Late\nTools\n People")
  expect causes.values().map(cause => (cause.number, cause.places)) == [(1, 1), (2, 1)]
}

fn numbers_given(notes: Str) -> Text {
  causes_in(notes).values().map(cause => "{cause.number} {cause.text}").join(", ")
}

test numbers_given {
  "Late\nA\n x\n  #12 y\nB\n z"       => "1 x, 2 z, 12 y"
  "Late\nA\n X\n y\nB\n #7 x"         => "1 y, 7 X"
  "Late\nA\n x\n #1 y"                => "1 y, 2 x"
  "Late\nA\n v\n w\n x\n #3 y\n #2 z" => "1 v, 2 z, 3 y, 4 w, 5 x"
  "Late\n#1 A\n x\n #2 #1 A"          => "1 x, 2 #1 A"
}

fn votes_for_x(notes: Str) -> Int { causes_in(notes)["x"].votes() }

test votes_for_x {
  "Late\nA\n x"                            => 0
  "Late\nA\n x [Ana, Bo]\nB\n x"           => 2
  "Late\nA\n x [Ana, Bo]\nB\n x [Ana, Bo]" => 2
  "Late\nA\n x [Ana, Bo]\nB\n x [bo, Cy]"  => 3
  "Late\nA\n x [Ana, ANA]\n x [Ana]"       => 1
  "Late\nA\n x [Sa'id]\nB\n x [Sa‘id]"     => 1
  "Late\nA\n x [IŞIK]\nB\n x [Işık]"       => 2
  "Late\nA\n x [Ana; Bo]"                  => 2
  "Late\nA\n x [علي، عمر]"                 => 2
  "Late\nA\n x [王、李]\nB\n x [王, 李]"   => 2
  "Late\nA\n x [Ana]\n  y [Bo, Cy]"        => 1
}

fn votes_and_gold(notes: Str) -> Map<Text, (Int, Bool)> {
  all = causes_in(notes).values()
  is_best = ranking.in_top(all.map(cause => cause.votes()), 3)
  Map.of(all, cause => (cause.text, (cause.votes(), is_best[cause.index])))
}

test "writing numbers changes no cause's votes or gold" (meeting: Meeting, seed: u16) {
  for mentions in [short_meeting(meeting), sparse_meeting(seed)] {
    expect votes_and_gold(notes_from(samples.with_written_numbers(mentions, seed)))
      == votes_and_gold(notes_from(mentions))
  }
}

test "the last meeting's numbers stay, however lines are added, removed or moved" (seed: u16) {
  last = causes_in(notes_from(sparse_meeting(seed)))
  var rng = random.new(seed), lines = List.filled_by(20, n => "New {n}"), kept = List<Text>()
  for key, cause in last {
    if rng.chance(0.2) { continue }

    kept.push(key)
    lines.push("#{cause.number} {cause.text}")
    if rng.chance(0.3) { lines.push(cause.text) }
  }

  rng.shuffle(edit lines)
  var notes = "Late\nStaff\n", depth = 0
  for line in lines {
    depth = 1 + rng.below(depth + 1)
    notes.add("{" ".repeat(depth)}{line}\n")
  }

  next = causes_in(notes)
  for key in kept { expect next[key].number == last[key].number }
  expect Set.of(next.values().map(cause => cause.number)).size == kept.size + 20
}
