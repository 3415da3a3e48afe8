// Decides which causes are the best supported.

pub type Top = Int where it >= 0, "can't be negative"

// Ranks the way that a race does, where two who tie for second are followed by a fourth.
pub fn rank(votes: Int, all_votes: [Int]) -> Int { 1 + all_votes.count(other => other > votes) }

// Says, for each count of votes, whether it's among the `top` highest or ties with one that is.
pub fn highlights(votes: [Int], top: Top) -> List<Bool> {
  claim result.size == votes.size
  claim every i, own in votes {
    result[i] == (own > 0 and votes.count(other => other > own) < top)
  }

  // No cause is passed over for one with the same votes or fewer.
  claim every i, own in votes {
    every j, other in votes {
      if result[j] and own >= other { result[i] }
    }
  }

  // The highlights stop short of `top` only when every cause that has a vote is highlighted.
  claim every i, own in votes {
    if own > 0 and not result[i] { result.count(is_best => is_best) >= top }
  }

  prove every own in votes {
    if own > 0 and ahead_of(own, votes) >= top { placed(votes, top) >= top }
  } by {
    fills_the_places(votes, top, own)
  }

  votes.map(own => own > 0 and rank(own, votes) <= top)
}

spec fn ahead_of(own: Int, votes: [Int]) -> Int { votes.count(other => other > own) }

spec fn placed(votes: [Int], top: Int) -> Int {
  votes.count(own => own > 0 and ahead_of(own, votes) < top)
}

// Raises the bar until fewer than `top` causes clear the next one. Those above it are all placed.
proof fn fills_the_places(votes: [Int], top: Top, bar: Int) {
  require bar >= 0, ahead_of(bar, votes) >= top
  claim placed(votes, top) >= top
  decreases (votes.max() else 0) - bar

  if top == 0 { return }
  if ahead_of(bar + 1, votes) >= top { fills_the_places(votes, top, bar + 1) }
}
