// Follows chains of causes, which may fork, join and run in circles. A cause is only an index here.
import graph { Graph }

// The first cause is written directly under the second.
pub type Link = (Int, Int)

pub type Chains { size: Size, forward: Graph, backward: Graph }

pub fn Chains.new(size: Size, links: [Link]) -> Chains {
  forward = Graph.from_edges(size, links) else panic("each link joins two causes")
  Chains { size, forward, backward: forward.reversed() }
}

// Says, for each cause, whether it's one of `starts` or is driven by one.
fn Chains.ahead_of(self, starts: [Int]) -> List<Bool> {
  // allow(slow-guard): the search visits each of them anyway.
  @forward.reached(starts)
}

// Says, for each cause, whether it's one of `ends` or drives one. A search visits a cause once,
// however many routes lead to it.
pub fn Chains.behind(self, ends: [Int]) -> List<Bool> {
  // allow(slow-guard): the search visits each of them anyway.
  @backward.reached(ends)
}

// Returns the causes of each root in order, and the roots in the order of their first causes.
pub fn Chains.roots(self) -> List<List<Int>> {
  var roots = List<List<Int>>(), is_settled = List.filled(@size, false)
  for cause in 0..@size {
    if is_settled[cause] { continue }

    // It's a root, or part of one, if it drives whatever drives it.
    (is_behind, is_ahead) = (@behind([cause]), @ahead_of([cause]))
    members = flagged(is_behind)
    if members.all(member => is_ahead[member]) { roots.push(members) }

    // What it drives is either in the root that was just found, or in none.
    for other, is_driven in is_ahead {
      if is_driven { is_settled[other] = true }
    }
  }

  roots
}

fn flagged(flags: [Bool]) -> List<Int> {
  var indexes = List<Int>()
  for index, is_set in flags {
    if is_set { indexes.push(index) }
  }

  indexes
}
