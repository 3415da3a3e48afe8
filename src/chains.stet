// Follows chains of causes, which may fork, join and run in circles. A cause is only an index here.
import graph { Graph }

part proofs/chains

// The first cause is written directly under the second.
pub type Link = (Int, Int)

pub type Chains {
  pub readonly size: Size,
  pub readonly links: List<Link>,
  forward: OneWay,
  backward: OneWay,
}
  claim @forward.graph.node_count == @size and @backward.graph.node_count == @size
  claim @forward.links == @links and are_opposite(@links, @backward.links)

// Links that are ready to be followed from their first cause to their second.
type OneWay { links: List<Link>, graph: Graph }
  claim holds(@graph, @links)

spec data Route { causes: List<Int> }

spec fn is_route(links: [Link], route: Route, from: Int, to: Int) -> Bool {
  route.causes.size > 0
    and route.causes[0] == from
    and route.causes[route.causes.size - 1] == to
    and every at in 1..route.causes.size { links.has((route.causes[at - 1], route.causes[at])) }
}

// The first cause is the second, or drives it.
pub spec fn leads_to(links: [Link], from: Int, to: Int) -> Bool {
  opaque
  any route: Route { is_route(links, route, from, to) }
}

// The cause drives whatever drives it.
pub spec fn is_in_a_root(size: Int, links: [Link], cause: Int) -> Bool {
  every other in 0..size {
    if leads_to(links, other, cause) { leads_to(links, cause, other) }
  }
}

// These are a cause that drives whatever drives it, and all that do drive it, in order.
pub spec fn is_root(size: Int, links: [Link], members: [Int]) -> Bool {
  members.size > 0
    and (every member in members { 0 <= member < size })
    and (every at in 1..members.size { members[at - 1] < members[at] })
    and is_in_a_root(size, links, members[0])
    and every other in 0..size { members.has(other) == leads_to(links, other, members[0]) }
}

pub fn Chains.new(size: Size, links: [Link]) -> Chains {
  claim result.size == size and result.links == links

  turned = links.map(link => (link.1, link.0))
  Chains { size, links, forward: OneWay(size, links), backward: OneWay(size, turned) }
}

fn OneWay.new(size: Size, links: [Link]) -> OneWay {
  claim result.graph.node_count == size and result.links == links

  OneWay { links, graph: Graph.from_edges(size, links) else panic("each link joins two causes") }
}

// A search visits a cause once, however many routes lead to it.
fn OneWay.reached(self, starts: [Int]) -> List<Bool> {
  claim result.size == @graph.node_count
  claim every cause in 0..result.size {
    result[cause] == any start in starts { leads_to(@links, start, cause) }
  }

  // allow(slow-guard): the search visits each start anyway.
  found = @graph.reachable(starts)
  var is_reached = List.filled(@graph.node_count, false)
  for at, cause in found {
    invariant every other in 0..is_reached.size {
      is_reached[other] == is_among(found[..at], other)
    }

    is_reached[cause] = true
  }

  prove every cause in 0..is_reached.size {
    is_among(found, cause) == any start in starts { leads_to(@links, start, cause) }
  } by {
    search_is_exact(@links, starts, found, cause)
  }

  is_reached
}

// Says, for each cause, whether it's one of `ends` or drives one.
pub fn Chains.behind(self, ends: [Int]) -> List<Bool> {
  claim result.size == @size
  claim every cause in 0..@size {
    result[cause] == any end in ends { leads_to(@links, cause, end) }
  }

  proof leads_back(@links, @backward.links)
  @backward.reached(ends)
}

// Returns the causes of each root.
pub fn Chains.roots(self) -> List<List<Int>> {
  claim every members in result { is_root(@size, @links, members) }

  // No cause is lost.
  claim every cause in 0..@size {
    any members in result { leads_to(@links, members[0], cause) }
  }

  // No root comes twice, or drives another.
  claim every j, later in result {
    every earlier in result[..j] { not leads_to(@links, earlier[0], later[0]) }
  }

  var roots = List<List<Int>>(), is_settled = List.filled(@size, false)
  for cause in 0..@size {
    // Each root that has a settled cause has been found, once.
    invariant are_found(@size, @links, roots, is_settled)

    if is_settled[cause] { continue }

    // It's a root, or part of one, if it drives whatever drives it.
    (is_behind, is_ahead) = (@behind([cause]), @forward.reached([cause]))
    members = flagged(is_behind)
    spec behind = members
    spec roots_before = roots
    spec settled_before = is_settled
    if members.all(member => is_ahead[member]) { roots.push(members) }

    // What it drives is either in the root that was just found, or in none.
    for other, is_driven in is_ahead {
      invariant every at in 0..@size {
        is_settled[at] == (settled_before[at] or (at < other and is_ahead[at]))
      }

      if is_driven { is_settled[other] = true }
    }

    proof settling(@size, @links, cause, behind, roots_before, settled_before, roots, is_settled)
  }

  prove every cause in 0..@size {
    any members in roots { leads_to(@links, members[0], cause) }
  } by {
    has_a_root(@size, @links, roots, is_settled, cause)
  }

  roots
}

fn flagged(flags: [Bool]) -> List<Int> {
  claim every index in result { 0 <= index < flags.size }
  claim every index, is_set in flags { result.has(index) == is_set }
  claim every at in 1..result.size { result[at - 1] < result[at] }

  var indexes = List<Int>()
  for index, is_set in flags {
    if is_set { indexes.push(index) }
  }

  indexes
}
