// Ranks things by their support, which is the votes for a cause or the backers of a root.

pub type Top = Int where it >= 0, "can't be negative"

// Ranks the way that a race does, where two who tie for second are followed by a fourth.
pub fn rank(own: Int, support: [Int]) -> Int { 1 + support.count(other => other > own) }

// Says, for each count, whether it's among the `top` highest or ties with one that is.
pub fn in_top(support: [Int], top: Top) -> List<Bool> {
  claim result.size == support.size
  claim every i, own in support {
    result[i] == (own > 0 and support.count(other => other > own) < top)
  }

  // Nothing is passed over for something with the same support or less.
  claim every i, own in support {
    every j, other in support {
      if result[j] and own >= other { result[i] }
    }
  }

  // Fewer than `top` are picked only when everything that has a supporter is picked.
  claim every i, own in support {
    if own > 0 and not result[i] { result.count(is_picked => is_picked) >= top }
  }

  prove every own in support {
    if own > 0 and ahead_of(own, support) >= top { placed(support, top) >= top }
  } by {
    fills_the_places(support, top, own)
  }

  support.map(own => own > 0 and rank(own, support) <= top)
}

spec fn ahead_of(own: Int, support: [Int]) -> Int { support.count(other => other > own) }

spec fn placed(support: [Int], top: Int) -> Int {
  support.count(own => own > 0 and ahead_of(own, support) < top)
}

// Raises the bar until fewer than `top` counts clear the next one. Those above it are all placed.
proof fn fills_the_places(support: [Int], top: Top, bar: Int) {
  require bar >= 0, ahead_of(bar, support) >= top
  claim placed(support, top) >= top
  decreases (support.max() else 0) - bar

  if top == 0 { return }
  if ahead_of(bar + 1, support) >= top { fills_the_places(support, top, bar + 1) }
}
