// A rib with one level bone, whose card may be far out from the rib and so leave room beneath it.
data Sketch { stalk: u8, half_width: u8, child_stalk: u8, child_half_height: u8 }

type Sketches = List<Sketch> where 1 <= it.size <= 7

fn rib_from(sketch: Sketch) -> Branch {
  var child = Branch(2), rib = Branch(1)
  child.finish(sketch.child_stalk, 40, sketch.child_half_height)
  rib.attach(child, :above)
  rib.finish(sketch.stalk, 30, sketch.half_width)
  rib
}

fn plain_rib(half_width: Size) -> Branch {
  var rib = Branch(1)
  rib.finish(50, 30, half_width)
  rib
}

// Really packs the ribs, and measures the result.
fn packed_reach(ribs: [Branch], sides: [Side]) -> Int {
  var spine = Branch(0)
  for position, rib in ribs { spine.attach(rib, sides[position]) }
  spine.outline(0).map(piece => piece.area.x1).max() else 0
}

fn shortest_reach(ribs: [Branch]) -> Int? {
  var best: Int? = none
  for choice in 0..1 << ribs.size {
    sides = List.filled_by(ribs.size, bit => Side.all[(choice >> bit) & 1])
    reach = packed_reach(ribs, sides)
    best = min(best else reach, reach)
  }

  best
}

test "no ribs need no sides" { expect choose_sides([]).is_empty() }

test "small ribs share the side opposite a large one" {
  ribs = [plain_rib(200), plain_rib(30), plain_rib(30), plain_rib(30)]
  expect choose_sides(ribs) == [:above, :below, :below, :below]
}

test "no choice of sides is shorter" (sketches: Sketches) {
  ribs = sketches.map(rib_from)
  expect packed_reach(ribs, choose_sides(ribs)) == shortest_reach(ribs)
}

test "with ten ribs, there's still no shorter choice" {
  ribs = [90, 20, 140, 35, 60, 200, 25, 110, 45, 170].map(half_width => plain_rib(half_width))
  expect packed_reach(ribs, choose_sides(ribs)) == shortest_reach(ribs)
}

test "many equal ribs are shared equally" {
  expect choose_sides(List.filled(30, plain_rib(60))).count(side => side == :above) == 15
}
