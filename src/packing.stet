// Packs smaller bones along a bone.
//
// The slant is left to the drawing, so here every bone is square to its parent and every piece is a
// rectangle. Each bone has its own frame, in which it runs along x from the origin. Swapping x and
// y turns a child's frame into its parent's, which is why level and slanted bones alternate.

// The least room between pieces that mustn't touch. It has to cover the strokes that draw them.
pub const gap = 16

// The least distance between two joints on one bone, even if their bones are on opposite sides.
pub const stride = 32

pub data Area { x0: Int, x1: Int, y0: Int, y1: Int }

// A bone is a line, and a card at its tip that holds its words.
pub type Role = line(parent: Int) | card

pub data Piece { bone: Int, role: Role, area: Area }

pub type Side = above | below

// A bone with everything that has been attached to it so far.
pub type Branch {
  pub readonly bone: Int,
  pub readonly length: Int = 0,
  pub readonly pieces: List<Piece> = [],  // All but its own line, which is still growing.
}
  claim @length >= 0
  claim only_family_touches(@pieces)
  claim every piece in @pieces {
    is_held(piece, @pieces) or (holder(piece) == @bone and meets_line(piece.area, @length))
  }

  // Everything is clear of the parent's line, and all but what this bone holds is clear of its own.
  claim every piece in @pieces { piece.area.x0 >= gap }
  claim every piece in @pieces {
    holder(piece) == @bone or piece.area.y0 >= gap or piece.area.y1 <= -gap
  }

// The bone whose line this piece hangs on.
pub spec fn holder(piece: Piece) -> Int {
  match piece.role {
    :line(parent) => parent
    :card => piece.bone
  }
}

pub spec fn hangs_on(piece: Piece, other: Piece) -> Bool {
  other.role is :line(_) and holder(piece) == other.bone
}

pub spec fn are_apart(a: Area, b: Area) -> Bool {
  a.x1 + 16 <= b.x0 or b.x1 + 16 <= a.x0 or a.y1 + 16 <= b.y0 or b.y1 + 16 <= a.y0
}

pub spec fn meet(a: Area, b: Area) -> Bool {
  a.x0 <= b.x1 and b.x0 <= a.x1 and a.y0 <= b.y1 and b.y0 <= a.y1
}

spec fn meets_line(area: Area, length: Int) -> Bool {
  area.x0 <= length and 0 <= area.x1 and area.y0 <= 0 <= area.y1
}

pub spec fn is_held(piece: Piece, pieces: [Piece]) -> Bool {
  any other in pieces { hangs_on(piece, other) and meet(piece.area, other.area) }
}

pub spec fn has_piece(pieces: [Piece], bone: Int, role: Role) -> Bool {
  any piece in pieces { piece.bone == bone and piece.role == role }
}

// It's the same piece, with its width and its height swapped.
pub spec fn is_turned(piece: Piece, original: Piece) -> Bool {
  piece.bone == original.bone
    and piece.role == original.role
    and piece.area.x1 - piece.area.x0 == original.area.y1 - original.area.y0
    and piece.area.y1 - piece.area.y0 == original.area.x1 - original.area.x0
}

// A line may touch its own card, its parent's line and its children's lines. All else is apart.
pub spec fn only_family_touches(pieces: [Piece]) -> Bool {
  every a in pieces {
    every b in pieces {
      a == b or hangs_on(a, b) or hangs_on(b, a) or are_apart(a.area, b.area)
    }
  }
}

pub fn Branch.new(bone: Int) -> Branch { Branch { bone } }

// Returns all of its pieces, in its own frame.
pub fn Branch.outline(self, parent: Int) -> List<Piece> {
  claim only_family_touches(result)
  claim every piece in result[..result.size - 1] { is_held(piece, result) }

  area = Area { x0: 0, x1: @length, y0: 0, y1: 0 }
  @pieces + [Piece { bone: @bone, role: :line(parent), area }]
}

// Returns all of its pieces as they'd lie in its parent's frame, if it were joined at the origin.
pub fn Branch.turned(self, parent: Int, side: Side) -> List<Piece> {
  claim only_family_touches(result)
  claim every piece in result {
    is_held(piece, result) or (holder(piece) == parent and meets_line(piece.area, 0))
  }

  claim every piece in result {
    holder(piece) == parent or piece.area.y0 >= gap or piece.area.y1 <= -gap
  }

  @outline(parent).map(piece => Piece { ..piece, area: piece.area.turned(side) })
}

// `after` has the pieces of `before`, those of `child` and the child's line, and no others.
pub spec fn is_attached(before: Branch, child: Branch, after: Branch) -> Bool {
  after.bone == before.bone
    and (every piece in before.pieces + child.pieces {
      has_piece(after.pieces, piece.bone, piece.role)
    })
    and has_piece(after.pieces, child.bone, :line(after.bone))
    and every piece in after.pieces {
      before.pieces.has(piece)
        or (any original in child.pieces { is_turned(piece, original) })
        or (piece.bone == child.bone
          and piece.role == :line(after.bone)
          and piece.area.x0 == piece.area.x1
          and piece.area.y1 - piece.area.y0 == child.length)
    }
}

// Slides a finished branch in from the tip of this bone, as far as it will go.
pub fn Branch.attach(edit self, child: Branch, side: Side) {
  claim is_attached(old self, child, self)

  moving = child.turned(@bone, side)
  joint = slide(@pieces, moving, max(@length + stride, first_joint(moving)))
  joined = moving.map(piece => Piece { ..piece, area: piece.area.shifted(joint) })

  // The child's pieces move together, so they stay joined, and its line now meets this one.
  prove every piece in joined {
    is_held(piece, joined) or (holder(piece) == @bone and meets_line(piece.area, joint))
  }

  @pieces.append(joined)
  @length = joint
}

// Ends the bone with its card, at least `stalk` beyond its last joint. The card extends `along` the
// bone, and `half_across` to each side of it.
pub fn Branch.finish(edit self, stalk: Size, along: Size, half_across: Size) {
  claim @bone == old @bone and @length > 0
  claim @pieces.last() is some(card)
    and @pieces == old @pieces + [card]
    and card.bone == @bone
    and card.role == :card
    and card.area.x1 - card.area.x0 == along
    and card.area.y1 - card.area.y0 == 2 * half_across

  area = Area { x0: 0, x1: along, y0: -half_across, y1: half_across }
  card = Piece { bone: @bone, role: :card, area }
  tip = slide(@pieces, [card], @length + max(stalk, gap))
  @pieces.push(Piece { ..card, area: area.shifted(tip) })
  @length = tip
}

// Returns the least shift that keeps these pieces clear of the bone's base, and so of its parent.
pub fn first_joint(moving: [Piece]) -> Int {
  claim every piece in moving { piece.area.x0 + result >= gap }

  var joint = 0
  for piece in moving { joint = max(joint, gap - piece.area.x0) }
  joint
}

// Returns the least shift, from `start` up, that leaves each moving piece beyond every placed piece
// that's in its path. Pieces are compared one by one, so outlines can nest into each other.
pub fn slide(placed: [Piece], moving: [Piece], start: Int) -> Int {
  claim result >= start
  claim every mover in moving {
    every obstacle in placed {
      if obstacle.area.y0 < mover.area.y1 + gap and mover.area.y0 < obstacle.area.y1 + gap {
        obstacle.area.x1 + gap <= mover.area.x0 + result
      }
    }
  }

  var shift = start
  for mover in moving {
    for obstacle in placed {
      if obstacle.area.is_in_path_of(mover.area) {
        shift = max(shift, obstacle.area.x1 + gap - mover.area.x0)
      }
    }
  }

  shift
}

fn Area.is_in_path_of(self, other: Area) -> Bool { @y0 < other.y1 + gap and other.y0 < @y1 + gap }

fn Area.shifted(self, shift: Int) -> Area { Area { ..self, x0: @x0 + shift, x1: @x1 + shift } }

fn Area.turned(self, side: Side) -> Area {
  match side {
    :above => Area { x0: @y0, x1: @y1, y0: @x0, y1: @x1 }
    :below => Area { x0: @y0, x1: @y1, y0: -@x1, y1: -@x0 }
  }
}
