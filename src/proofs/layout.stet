// Why the claims on `lay_out` hold, one bone at a time.
part of layout

spec fn is_sound(entries: [Entry], extents: [Extent], depth: Int, pieces: [Piece]) -> Bool {
  (every piece in pieces { is_complete(entries, pieces, piece.bone) })
    and (every piece in pieces { is_on_its_parent(entries, piece) })
    and (every piece in pieces { has_its_shape(entries, extents, piece, depth) })
}

// The first `done` of the bone's children have been attached.
spec fn is_growing(
  entries: [Entry],
  extents: [Extent],
  bone: Int,
  done: Int,
  branch: Branch,
) -> Bool {
  opaque
  0 <= bone < entries.size
    and 0 <= done <= entries[bone].children.size
    and branch.bone == bone
    and (every child in entries[bone].children[..done] {
      has_piece(branch.pieces, child, :line(bone))
    })
    and is_sound(entries, extents, entries[bone].depth, branch.pieces)
}

spec fn is_grown(entries: [Entry], extents: [Extent], bone: Int, branch: Branch) -> Bool {
  opaque
  branch.bone == bone
    and branch.length > 0
    and bone < extents.size
    and is_complete(entries, branch.pieces, bone)
    and is_sound(entries, extents, entries[bone].depth, branch.pieces)
}

proof fn attaching(
  entries: [Entry],
  extents: [Extent],
  bone: Int,
  index: Int,
  before: Branch,
  child: Branch,
  after: Branch,
) {
  require is_tree(entries), 0 <= bone < entries.size, 0 <= index < entries[bone].children.size
  require is_growing(entries, extents, bone, index, before)
  require is_grown(entries, extents, entries[bone].children[index], child)
  require packing.is_attached(before, child, after)
  claim is_growing(entries, extents, bone, index + 1, after)

  depth = entries[bone].depth
  prove depth >= 0 and entries[child.bone].depth == depth + 1
  stays_complete(entries, before.pieces, after.pieces)
  stays_complete(entries, child.pieces, after.pieces)
  prove every piece in after.pieces { is_on_its_parent(entries, piece) }
  prove every piece in after.pieces { has_its_shape(entries, extents, piece, depth) }
}

proof fn finishing(entries: [Entry], extents: [Extent], bone: Int, before: Branch, after: Branch) {
  require 0 <= bone < entries.size
  require is_growing(entries, extents, bone, entries[bone].children.size, before)
  require after.bone == bone, after.length > 0
  require after.pieces.last() is some(card)
    and after.pieces == before.pieces + [card]
    and card.bone == bone
    and card.role == :card
    and has_its_shape(entries, extents, card, entries[bone].depth)
  claim is_grown(entries, extents, bone, after)
}

proof fn stays_complete(entries: [Entry], fewer: [Piece], more: [Piece]) {
  require every piece in fewer { has_piece(more, piece.bone, piece.role) }
  claim every bone in 0..entries.size {
    if is_complete(entries, fewer, bone) { is_complete(entries, more, bone) }
  }
}

proof fn reaches_every_bone(entries: [Entry], pieces: [Piece], bone: Int) {
  require is_tree(entries), 0 <= bone < entries.size, is_complete(entries, pieces, 0)
  require every piece in pieces { is_complete(entries, pieces, piece.bone) }
  claim is_complete(entries, pieces, bone)
  decreases bone

  if entries[..bone].find_where(entry => entry.children.has(bone)) is some(parent) {
    reaches_every_bone(entries, pieces, parent)
  }
}
