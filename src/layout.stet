// Lays out a whole fish. The pieces are in the spine's frame, where x runs from the head to the
// tail and y is the height above the spine.
import ./outline { Entry }
import ./packing { Branch, Piece, Side }
import ./ribs

// The room that an entry's card takes. The problem is written in the head, which is in front of
// the spine's base, so the spine's card is the tail.
pub data Extent { width: Size, height: Size }

pub fn is_slanted(depth: Int) -> Bool { depth % 2 == 1 }

// Each piece names its bone by the position of its entry. `extents` has one item for each entry.
pub fn lay_out(entries: [Entry], extents: [Extent]) -> List<Piece> {
  claim packing.only_family_touches(result)

  grow(entries, extents, 0).outline(0)
}

fn grow(entries: [Entry], extents: [Extent], position: Int) -> Branch {
  entry = entries[position]
  children = entry.children.map(child => grow(entries, extents, child))

  // Smaller bones all grow away from the spine, so that they slant the same way as their rib.
  sides = if entry.depth == 0 { ribs.choose_sides(children) } else { children.map(_ => Side.above) }

  var branch = Branch(position)
  for index, child in children { branch.attach(child, sides[index]) }

  Extent { width, height } = extents[position]
  (along, across) = if is_slanted(entry.depth) { (height, width) } else { (width, height) }
  branch.finish(stalk(entry), along, across.ceil_div(2))
  branch
}

// The length of bare bone before the card.
fn stalk(entry: Entry) -> Size {
  match entry.depth {
    0 => 130
    1 => if entry.children.is_empty() { 70 } else { 30 }
    else => if entry.children.is_empty() { 28 } else { 16 }
  }
}
