fn leaf(bone: Int, stalk: Size, along: Size, half_across: Size) -> Branch {
  var branch = Branch(bone)
  branch.finish(stalk, along, half_across)
  branch
}

fn joints(children: [(Branch, Side)]) -> List<Int> {
  var parent = Branch(0)
  children.map(((child, side)) => {
    parent.attach(child, side)
    parent.length
  })
}

test "a child's frame is turned, so that its line starts on its parent's" {
  var parent = Branch(0)
  parent.attach(leaf(1, 30, 20, 50), :below)
  parent.finish(40, 8, 4)
  expect parent.outline(0) == [
    Piece { bone: 1, role: :card, area: Area { x0: 16, x1: 116, y0: -50, y1: -30 } },
    Piece { bone: 1, role: :line(0), area: Area { x0: 66, x1: 66, y0: -30, y1: 0 } },
    Piece { bone: 0, role: :card, area: Area { x0: 106, x1: 114, y0: -4, y1: 4 } },
    Piece { bone: 0, role: :line(0), area: Area { x0: 0, x1: 106, y0: 0, y1: 0 } },
  ]
}

test "cards at the same height stop a gap apart" {
  expect joints([(leaf(1, 30, 20, 50), :above), (leaf(2, 30, 20, 50), :above)]) == [66, 182]
}

test "a low card slides in under a high one, until it meets the line" {
  expect joints([(leaf(1, 100, 20, 50), :above), (leaf(2, 30, 20, 50), :above)]) == [66, 132]
}

test "bones on opposite sides pass each other, but never share a joint" {
  expect joints([(leaf(1, 30, 20, 50), :above), (leaf(2, 30, 20, 50), :below)]) == [66, 98]
}

test "a bone grows until its own card is clear of its children's" {
  var parent = Branch(0)
  parent.attach(leaf(1, 30, 20, 50), :above)
  parent.finish(10, 8, 25)
  expect parent.length == 132
}
