import ./samples { SmallTop }

test in_top {
  [], 3              => []
  [1, 5, 3, 4], 2    => [false, true, false, true]
  [3, 5, 3, 1, 3], 2 => [true, true, true, false, true]
  [5, 5, 3], 2       => [true, true, false]
  [2, 2, 2], 1       => [true, true, true]
  [0, 1, 0], 3       => [false, true, false]
  [4, 2], 0          => [false, false]
}

type FewVotes = Int where 0 <= it <= 4

test "the top ones match a cutoff that's read off a sorted list" (
  drawn: List<FewVotes>,
  top: SmallTop,
) {
  votes = drawn.map(count => Int(count))
  cutoff = votes.sorted().reversed().get(top - 1) else 0
  expect in_top(votes, top) == votes.map(count => top != 0 and count >= cutoff and count != 0)
}
