// Lays out a whole fish. The pieces are in the spine's frame, where x runs from the head to the
// tail and y is the height above the spine.
import ./outline { Entry, is_tree }
import ./packing { Area, Branch, Piece, Side, has_piece }
import ./ribs

part proofs/layout

// The room that an entry's card takes. The problem is written in the head, which is in front of
// the spine's base, so the spine's card is the tail.
pub data Extent { width: Size, height: Size }

pub fn is_slanted(depth: Int) -> Bool { depth % 2 == 1 }

// The bone has its card, and a line for each entry that explains it.
spec fn is_complete(entries: [Entry], pieces: [Piece], bone: Int) -> Bool {
  0 <= bone < entries.size
    and has_piece(pieces, bone, :card)
    and every child in entries[bone].children { has_piece(pieces, child, :line(bone)) }
}

spec fn is_on_its_parent(entries: [Entry], piece: Piece) -> Bool {
  if piece.role is :line(parent) {
    0 <= parent < entries.size and entries[parent].children.has(piece.bone)
  } else {
    true
  }
}

// A line is level at an even depth and square to the spine at an odd one, and a card has the room
// that it asked for. The piece is in the frame of a bone at `frame_depth`.
spec fn has_its_shape(entries: [Entry], extents: [Extent], piece: Piece, frame_depth: Int) -> Bool {
  Area { x0, x1, y0, y1 } = piece.area
  (width, height) = if frame_depth % 2 == 0 { (x1 - x0, y1 - y0) } else { (y1 - y0, x1 - x0) }
  0 <= piece.bone < min(entries.size, extents.size) and match piece.role {
    :card => width >= extents[piece.bone].width and height >= extents[piece.bone].height
    :line(_) => if entries[piece.bone].depth % 2 == 0 {
      width > 0 and height == 0
    } else {
      width == 0 and height > 0
    }
  }
}

// Each piece names its bone by the position of its entry. `extents` has one item for each entry.
pub fn lay_out(entries: [Entry], extents: [Extent]) -> List<Piece> {
  proved require is_tree(entries)
  claim packing.only_family_touches(result)
  claim every piece in result {
    (piece.bone == 0 and piece.role is :line(_)) or packing.is_held(piece, result)
  }

  claim every bone in 0..entries.size { is_complete(entries, result, bone) }

  // The spine explains nothing, so it names itself as its parent.
  claim every piece in result {
    (piece.bone == 0 and piece.role == :line(0)) or is_on_its_parent(entries, piece)
  }

  claim every piece in result { has_its_shape(entries, extents, piece, 0) }

  pieces = grow(entries, extents, 0).outline(0)
  prove every bone in 0..entries.size { is_complete(entries, pieces, bone) } by {
    reaches_every_bone(entries, pieces, bone)
  }

  pieces
}

fn grow(entries: [Entry], extents: [Extent], position: Int) -> Branch {
  proved require is_tree(entries)
  claim is_grown(entries, extents, position, result)

  entry = entries[position]
  children = entry.children.map(child => grow(entries, extents, child))

  // Smaller bones all grow away from the spine, so that they slant the same way as their rib.
  sides = if entry.depth == 0 { ribs.choose_sides(children) } else { children.map(_ => Side.above) }

  var branch = Branch(position)
  for index, child in children {
    // The children before this one are attached, each with all of its own bones.
    invariant is_growing(entries, extents, position, index, branch)

    spec before = branch
    branch.attach(child, sides[index])
    proof attaching(entries, extents, position, index, before, child, branch)
  }

  Extent { width, height } = extents[position]
  (along, across) = if is_slanted(entry.depth) { (height, width) } else { (width, height) }
  spec before = branch
  branch.finish(stalk(entry), along, across.ceil_div(2))
  proof finishing(entries, extents, position, before, branch)
  branch
}

// The length of bare bone before the card.
fn stalk(entry: Entry) -> Size {
  match entry.depth {
    0 => 130
    1 => if entry.children.is_empty() { 70 } else { 30 }
    else => if entry.children.is_empty() { 28 } else { 16 }
  }
}
