// Decides which causes are the best supported.

pub type Top = Int where it >= 0, "can't be negative"

// Ranks the way that a race does, where two who tie for second are followed by a fourth.
pub fn rank(votes: Int, all_votes: [Int]) -> Int { 1 + all_votes.count(other => other > votes) }

// Says, for each count of votes, whether it's among the `top` highest or ties with one that is.
pub fn highlights(votes: [Int], top: Top) -> List<Bool> {
  votes.map(own => own > 0 and rank(own, votes) <= top)
}
