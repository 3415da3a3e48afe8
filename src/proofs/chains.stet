// Why the claims on `Chains` hold.
part of chains

// The graph has just these links.
spec fn holds(whole: Graph, links: [Link]) -> Bool {
  (every link in links {
    0 <= link.0 < whole.node_count and any to in whole.successors(link.0) { Int(to) == link.1 }
  })
    and every from in 0..whole.node_count {
      every to in whole.successors(from) { links.has((from, Int(to))) }
    }
}

spec fn are_opposite(links: [Link], turned: [Link]) -> Bool {
  (every link in links { turned.has((link.1, link.0)) })
    and every link in turned { links.has((link.1, link.0)) }
}

proof fn by_route(links: [Link], route: Route, from: Int, to: Int) {
  require is_route(links, route, from, to)
  claim leads_to(links, from, to)
}

proof fn leads_to_itself(links: [Link], cause: Int) {
  claim leads_to(links, cause, cause)

  by_route(links, Route { causes: [cause] }, cause, cause)
}

proof fn leads_on(links: [Link], from: Int, middle: Int, to: Int) {
  require leads_to(links, from, middle), links.has((middle, to))
  claim leads_to(links, from, to)

  prove every route: Route {
    if is_route(links, route, from, middle) { leads_to(links, from, to) }
  } by {
    by_route(links, Route { causes: route.causes + [to] }, from, to)
  }
}

proof fn follows(links: [Link], from: Int, route: Route, middle: Int, to: Int, at: Int) {
  require leads_to(links, from, middle), is_route(links, route, middle, to)
  require 0 <= at < route.causes.size
  claim leads_to(links, from, route.causes[at])
  decreases at

  if at == 0 { return }
  follows(links, from, route, middle, to, at - 1)
  leads_on(links, from, route.causes[at - 1], route.causes[at])
}

proof fn leads_through(links: [Link], from: Int, middle: Int, to: Int) {
  claim if leads_to(links, from, middle) and leads_to(links, middle, to) {
    leads_to(links, from, to)
  }

  if not leads_to(links, from, middle) { return }
  prove every route: Route {
    if is_route(links, route, middle, to) { leads_to(links, from, to) }
  } by {
    follows(links, from, route, middle, to, route.causes.size - 1)
  }
}

proof fn follows_back(links: [Link], turned: [Link], route: Route, from: Int, to: Int, at: Int) {
  require are_opposite(links, turned), is_route(links, route, from, to), 0 <= at < route.causes.size
  claim leads_to(turned, to, route.causes[at])
  decreases route.causes.size - at

  if at == route.causes.size - 1 {
    leads_to_itself(turned, to)
    return
  }

  follows_back(links, turned, route, from, to, at + 1)
  leads_on(turned, to, route.causes[at + 1], route.causes[at])
}

proof fn turning(links: [Link], turned: [Link], from: Int, to: Int) {
  require are_opposite(links, turned)
  claim if leads_to(links, from, to) { leads_to(turned, to, from) }

  prove every route: Route {
    if is_route(links, route, from, to) { leads_to(turned, to, from) }
  } by {
    follows_back(links, turned, route, from, to, 0)
  }
}

proof fn leads_back(links: [Link], turned: [Link]) {
  require are_opposite(links, turned)
  claim every from: Int {
    every to: Int { leads_to(links, from, to) == leads_to(turned, to, from) }
  } by {
    turning(links, turned, from, to)
  }
}

spec fn is_among(found: [u32], cause: Int) -> Bool {
  any item in found { Int(item) == cause }
}

// It has the starts, and all that a link leads to from what it has. Each cause in it is a start, or
// is linked to from an earlier one.
spec fn is_search(links: [Link], starts: [Int], found: [u32]) -> Bool {
  (every start in starts { is_among(found, start) })
    and (every link in links {
      if is_among(found, link.0) { is_among(found, link.1) }
    })
    and every at, cause in found {
      starts.has(Int(cause)) or any before in 0..at { links.has((Int(found[before]), Int(cause))) }
    }
}

proof fn finds_no_more(links: [Link], starts: [Int], found: [u32], at: Int) {
  require is_search(links, starts, found), 0 <= at < found.size
  claim any start in starts { leads_to(links, start, Int(found[at])) }
  decreases at

  cause = Int(found[at])
  leads_to_itself(links, cause)
  if found[..at].find_where(item => links.has((Int(item), cause))) is some(before) {
    finds_no_more(links, starts, found, before)
    prove every start in starts {
      if leads_to(links, start, Int(found[before])) { leads_to(links, start, cause) }
    } by {
      leads_on(links, start, Int(found[before]), cause)
    }
  }
}

proof fn search_is_exact(links: [Link], starts: [Int], found: [u32], cause: Int) {
  require is_search(links, starts, found)
  claim is_among(found, cause) == any start in starts { leads_to(links, start, cause) }

  if found.find_where(item => Int(item) == cause) is some(at) {
    finds_no_more(links, starts, found, at)
  }
}

// These are distinct roots, all that they lead to is settled, and no settled root is missing.
spec fn are_found(size: Int, links: [Link], roots: [List<Int>], is_settled: [Bool]) -> Bool {
  is_settled.size == size
    and (every members in roots { is_root(size, links, members) })
    and (every j, later in roots {
      every earlier in roots[..j] { not leads_to(links, earlier[0], later[0]) }
    })
    and (every members in roots {
      every cause in 0..size {
        if leads_to(links, members[0], cause) { is_settled[cause] }
      }
    })
    and every cause in 0..size {
      if is_settled[cause] and is_in_a_root(size, links, cause) {
        any members in roots { leads_to(links, members[0], cause) }
      }
    }
}

// Whatever drives a cause in a root is in that root too.
proof fn shares_its_root(size: Int, links: [Link], cause: Int, driver: Int) {
  require is_in_a_root(size, links, cause), 0 <= driver < size, leads_to(links, driver, cause)
  claim is_in_a_root(size, links, driver)
  claim every other in 0..size {
    leads_to(links, other, driver) == leads_to(links, other, cause)
  }

  claim every other in 0..size {
    leads_to(links, driver, other) == leads_to(links, cause, other)
  }

  prove every other in 0..size {
    leads_to(links, other, driver) == leads_to(links, other, cause)
      and leads_to(links, driver, other) == leads_to(links, cause, other)
  } by {
    leads_through(links, other, driver, cause)
  }
}

proof fn settling(
  size: Int,
  links: [Link],
  cause: Int,
  members: [Int],
  before: [List<Int>],
  was_settled: [Bool],
  after: [List<Int>],
  is_settled: [Bool],
) {
  require are_found(size, links, before, was_settled), 0 <= cause < size, not was_settled[cause]
  require every member in members { 0 <= member < size }
  require every at in 1..members.size { members[at - 1] < members[at] }
  require every other in 0..size { members.has(other) == leads_to(links, other, cause) }
  require if is_in_a_root(size, links, cause) {
    after.size == before.size + 1
      and after[..before.size] == before
      and after[before.size] == members
  } else {
    after == before
  }

  require is_settled.size == size
  require every other in 0..size {
    is_settled[other] == (was_settled[other] or leads_to(links, cause, other))
  }

  claim are_found(size, links, after, is_settled) and is_settled[cause]

  leads_to_itself(links, cause)
  if is_in_a_root(size, links, cause) {
    shares_its_root(size, links, cause, members[0])
    prove every earlier in before { not leads_to(links, earlier[0], members[0]) } by {
      leads_through(links, earlier[0], members[0], cause)
    }
  }
}

spec fn count_behind(links: [Link], cause: Int, size: Int) -> Int {
  claim result >= 0

  if size <= 0 {
    0
  } else {
    count_behind(links, cause, size - 1) + Int(leads_to(links, size - 1, cause))
  }
}

proof fn fewer_behind(links: [Link], cause: Int, driver: Int, size: Int) {
  require leads_to(links, driver, cause), not leads_to(links, cause, driver), cause >= 0
  claim count_behind(links, driver, size) + Int(cause < size) <= count_behind(links, cause, size)
  decreases size

  if size <= 0 { return }
  fewer_behind(links, cause, driver, size - 1)
  leads_through(links, size - 1, driver, cause)
  leads_to_itself(links, cause)
}

// Going back to a driver that the cause doesn't drive leaves fewer causes behind, so it has to end.
proof fn has_a_root(size: Int, links: [Link], roots: [List<Int>], is_settled: [Bool], cause: Int) {
  require are_found(size, links, roots, is_settled), 0 <= cause < size
  require every other in 0..size { is_settled[other] }
  claim any members in roots { leads_to(links, members[0], cause) }
  decreases count_behind(links, cause, size)

  prove every driver in 0..size {
    if leads_to(links, driver, cause) and not leads_to(links, cause, driver) {
      any members in roots { leads_to(links, members[0], cause) }
    }
  } by {
    fewer_behind(links, cause, driver, size)
    has_a_root(size, links, roots, is_settled, driver)
    prove every members in roots {
      if leads_to(links, members[0], driver) { leads_to(links, members[0], cause) }
    } by {
      leads_through(links, members[0], driver, cause)
    }
  }
}
