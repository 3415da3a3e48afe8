// Lays out a whole fish. The pieces are in the spine's frame, where x runs from the head to the
// tail and y is the height above the spine.
import ./outline { Entry }
import ./packing { Branch, Piece, Side, has_piece }
import ./ribs

// The room that an entry's card takes. The problem is written in the head, which is in front of
// the spine's base, so the spine's card is the tail.
pub data Extent { width: Size, height: Size }

pub fn is_slanted(depth: Int) -> Bool { depth % 2 == 1 }

// The bone has its card, and a line for each entry that explains it.
spec fn is_complete(entries: [Entry], pieces: [Piece], bone: Int) -> Bool {
  0 <= bone < entries.size
    and has_piece(pieces, bone, :card)
    and every child in entries[bone].children { has_piece(pieces, child, :line(bone)) }
}

spec fn is_on_its_parent(entries: [Entry], piece: Piece) -> Bool {
  if piece.role is :line(parent) {
    0 <= parent < entries.size and entries[parent].children.has(piece.bone)
  } else {
    true
  }
}

// Each piece names its bone by the position of its entry. `extents` has one item for each entry.
pub fn lay_out(entries: [Entry], extents: [Extent]) -> List<Piece> {
  claim packing.only_family_touches(result)
  claim every piece in result {
    (piece.bone == 0 and piece.role is :line(_)) or packing.is_held(piece, result)
  }

  claim is_complete(entries, result, 0)
  claim every piece in result { is_complete(entries, result, piece.bone) }
  claim every piece in result { piece.bone == 0 or is_on_its_parent(entries, piece) }

  grow(entries, extents, 0).outline(0)
}

fn grow(entries: [Entry], extents: [Extent], position: Int) -> Branch {
  claim result.bone == position
  claim is_complete(entries, result.pieces, position)
  claim every piece in result.pieces { is_complete(entries, result.pieces, piece.bone) }
  claim every piece in result.pieces { is_on_its_parent(entries, piece) }

  entry = entries[position]
  children = entry.children.map(child => grow(entries, extents, child))

  // Smaller bones all grow away from the spine, so that they slant the same way as their rib.
  sides = if entry.depth == 0 { ribs.choose_sides(children) } else { children.map(_ => Side.above) }

  var branch = Branch(position)
  for index, child in children {
    invariant branch.bone == position
    invariant every done in entry.children[..index] {
      has_piece(branch.pieces, done, :line(position))
    }

    invariant every piece in branch.pieces { is_complete(entries, branch.pieces, piece.bone) }
    invariant every piece in branch.pieces { is_on_its_parent(entries, piece) }

    branch.attach(child, sides[index])
  }

  Extent { width, height } = extents[position]
  (along, across) = if is_slanted(entry.depth) { (height, width) } else { (width, height) }
  branch.finish(stalk(entry), along, across.ceil_div(2))
  branch
}

// The length of bare bone before the card.
fn stalk(entry: Entry) -> Size {
  match entry.depth {
    0 => 130
    1 => if entry.children.is_empty() { 70 } else { 30 }
    else => if entry.children.is_empty() { 28 } else { 16 }
  }
}
