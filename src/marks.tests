import ./outline
import ./samples { picture_of }
import ./viewer { all_between, group, look_of, looks_in }

// Says whether x recurs, and whether it's a shared root.
fn marks_of_x(notes: Str) -> (Bool, Bool) {
  x = causes.gather(outline.parse(notes))["x"]
  (x.recurs(), assign([x], 0, none)[0].recurrence is :shared_root(_, _))
}

test marks_of_x {
  "Late\nA\n x"                    => (false, false)
  "Late\nA\n x\nB\n y\n  x"        => (true, true)
  "Late\nA\n x\n y\n  x"           => (true, false)
  "Late\nA\n x\nB\na\n y\n  x"     => (true, false)
  "Late\nA\n x\nB\n x\nC\n x\n  y" => (true, false)
  "Late\nA\n x\n  y\nB\n x\nC\n x" => (true, false)
  "Late\nA\n y\n  x\nB\n y"        => (false, false)
  "Late\nA\n x\n  y\n   x\nB\n x"  => (true, false)
}

test "a cause is highlighted in every place, and a tie at the cutoff highlights both" {
  notes = "Late\nA\n x [Ana]\n y [Ana, Bo]\n  z\nB\n x [Bo]\n w [Cy]\n  z\n  y"
  svg = picture_of(notes, 1)
  expect [2, 3, 4, 6, 7, 8, 9].map(bone => look_of(group(svg, "card-{bone}")))
    == ["gold diamond", "gold dashed", "diamond", "gold diamond", "", "diamond", "gold dashed"]
}

fn traced_looks(notes: Str, top: Top = 0) -> List<Text> {
  looks_in(picture_of(notes, top, is_traced: true))
}

test traced_looks {
  "Late\nA\n x\n  y\nB\n x"       => ["", "dashed", "diamond", "", "dashed"]
  "Late\nA\n x\nB\n x"            => ["", "diamond", "", "diamond"]
  "Late\nA\n x\n y\n  x"          => ["", "dashed", "", "dashed"]
  "Late\nA\n x\n  x\nB\n x"       => ["", "dashed", "dashed", "", "dashed"]
  "Late\nA\n x\n  y\n   x\nB\n x" => ["", "dashed", "", "dashed", "", "dashed"]
}

test "every card of a root to fix first has a star, in a circle too" {
  notes = "Late\nA\n x [Ana, Bo]\n  y\n   x\n z [Cy]\n w\nB\n z"
  expect traced_looks(notes, 1)
    == ["", "gold dashed star", "star", "gold dashed star", "diamond", "", "", "diamond"]
  expect traced_looks(notes, 9)[4..] == ["gold diamond star", "", "", "gold diamond star"]
}

fn diamond_color(markup: Str) -> Text {
  all_between(all_between(markup, "<path", "/>")[0], " fill=\"", "\"")[0]
}

test "shared roots take six colors in turn, and each keeps its own on every card and in the key" {
  // The other causes between them use up no color.
  listed = List.filled_by(14, n => " root {n}\n other {n}\n  deeper {n}").join("\n")
  roots = List.filled_by(14, n => " root {n}\n other {n}").join("\n")
  svg = picture_of("Late\nA\n{listed}\nB\n{roots}")
  in_key = group(svg, "key")
    .lines()
    .filter(line => line.starts_with("<path"))
    .map(line => diamond_color(line))
  expect in_key.size == 14 and Set.of(in_key[..6]).size == 6
  for n, color in in_key {
    expect color == in_key[n % 6]
    for bone in [2 + 3 * n, 45 + 2 * n] {
      card = group(svg, "card-{bone}")
      expect diamond_color(card) == color and card.contains("stroke=\"{color}\"")
    }
  }
}

test "shared roots take their colors in order of number" {
  colors = [("", ""), ("#9 ", "#4 ")].map(((first, second)) => {
    svg = picture_of("Late\nA\n {first}x\n {second}y\nB\n x\n y")
    [2, 3].map(bone => diamond_color(group(svg, "card-{bone}")))
  })

  expect colors[1] == colors[0].reversed()
}
