fn roots_of(size: Size, links: [Link]) -> List<List<Int>> { Chains(size, links).roots() }

test roots_of {
  0, []                               => []
  2, []                               => [[0], [1]]
  3, [(1, 0), (2, 1)]                 => [[2]]
  1, [(0, 0)]                         => [[0]]
  3, [(1, 2), (2, 1), (2, 0)]         => [[1, 2]]
  3, [(0, 1), (1, 0), (2, 1)]         => [[2]]
  4, [(0, 2), (2, 0), (1, 3), (3, 1)] => [[0, 2], [1, 3]]
}

test "with any links among four causes, the roots are the groups that nothing else leads to" {
  causes = [0, 1, 2, 3]
  pairs = causes.flat_map(from => causes.filter(to => to != from).map(to => (from, to)))
  for chosen in 0..1 << pairs.size {
    links = List
      .filled_by(pairs.size, at => at)
      .filter(at => (chosen >> at) % 2 == 1)
      .map(at => pairs[at])
    var leads = Set.of(links + causes.map(cause => (cause, cause)))
    for middle in causes {
      for (from, to) in pairs {
        if leads.has((from, middle)) and leads.has((middle, to)) { leads.add((from, to)) }
      }
    }

    var expected = List<List<Int>>()
    for cause in causes {
      group = causes.filter(other => leads.has((other, cause)) and leads.has((cause, other)))
      is_driven = links.any(((from, to)) => group.has(to) and not group.has(from))
      if not is_driven { expected.push_unique(group) }
    }

    expect roots_of(4, links) == expected
  }
}
