// Packs smaller bones along a bone.
//
// The slant is left to the drawing, so here every bone is square to its parent and every piece is a
// rectangle. Each bone has its own frame, in which it runs along x from the origin. Swapping x and
// y turns a child's frame into its parent's, which is why level and slanted bones alternate.

// The least room between pieces that mustn't touch. It has to cover the strokes that draw them.
pub const gap = 16

// The least distance between two joints on one bone, even if their bones are on opposite sides.
pub const stride = 32

pub data Area { x0: Int, x1: Int, y0: Int, y1: Int }

// A bone is a line, and a card at its tip that holds its words.
pub type Role = line(parent: Int) | card

pub data Piece { bone: Int, role: Role, area: Area }

pub type Side = above | below

// A bone with everything that has been attached to it so far.
pub type Branch {
  pub readonly bone: Int,
  pub readonly length: Int = 0,
  pieces: List<Piece> = [],  // All but its own line, which is still growing.
}

pub fn Branch.new(bone: Int) -> Branch { Branch { bone } }

// Returns all of its pieces, in its own frame.
pub fn Branch.outline(self, parent: Int) -> List<Piece> {
  area = Area { x0: 0, x1: @length, y0: 0, y1: 0 }
  @pieces + [Piece { bone: @bone, role: :line(parent), area }]
}

// Returns all of its pieces as they'd lie in its parent's frame, if it were joined at the origin.
pub fn Branch.turned(self, parent: Int, side: Side) -> List<Piece> {
  @outline(parent).map(piece => Piece { ..piece, area: piece.area.turned(side) })
}

// Slides a finished branch in from the tip of this bone, as far as it will go.
pub fn Branch.attach(edit self, child: Branch, side: Side) {
  moving = child.turned(@bone, side)
  joint = slide(@pieces, moving, max(@length + stride, first_joint(moving)))
  @pieces.append(moving.map(piece => Piece { ..piece, area: piece.area.shifted(joint) }))
  @length = joint
}

// Ends the bone with its card, at least `stalk` beyond its last joint. The card extends `along` the
// bone, and `half_across` to each side of it.
pub fn Branch.finish(edit self, stalk: Size, along: Size, half_across: Size) {
  area = Area { x0: 0, x1: along, y0: -half_across, y1: half_across }
  card = Piece { bone: @bone, role: :card, area }
  tip = slide(@pieces, [card], @length + max(stalk, gap))
  @pieces.push(Piece { ..card, area: area.shifted(tip) })
  @length = tip
}

// Returns the least shift that keeps these pieces clear of the bone's base, and so of its parent.
pub fn first_joint(moving: [Piece]) -> Int {
  var joint = 0
  for piece in moving { joint = max(joint, gap - piece.area.x0) }
  joint
}

// Returns the least shift, from `start` up, that leaves each moving piece beyond every placed piece
// that's in its path. Pieces are compared one by one, so outlines can nest into each other.
pub fn slide(placed: [Piece], moving: [Piece], start: Int) -> Int {
  var shift = start
  for mover in moving {
    for obstacle in placed {
      if obstacle.area.is_in_path_of(mover.area) {
        shift = max(shift, obstacle.area.x1 + gap - mover.area.x0)
      }
    }
  }

  shift
}

fn Area.is_in_path_of(self, other: Area) -> Bool { @y0 < other.y1 + gap and other.y0 < @y1 + gap }

fn Area.shifted(self, shift: Int) -> Area { Area { ..self, x0: @x0 + shift, x1: @x1 + shift } }

fn Area.turned(self, side: Side) -> Area {
  match side {
    :above => Area { x0: @y0, x1: @y1, y0: @x0, y1: @x1 }
    :below => Area { x0: @y0, x1: @y1, y0: -@x1, y1: -@x0 }
  }
}
