// Traces the causes to their roots, and says which roots to fix first. A cause is its index here,
// so the lower of two is the one with the lower number.
import ./causes { Cause }
import ./chains { Chains, Link, is_in_a_root, leads_to }
import ./outline { Entry }
import ./ranking { Top }

// A cause that nothing drives, or a vicious circle that no other cause drives.
pub data Root {
  members: List<Int>,  // Its causes, in order.
  is_circle: Bool,
  backers: Int,
  headings: List<Int>,  // The positions of those that it drives, in order.
  rank: Int,
  is_first: Bool,  // It's to fix first.
}

pub type Findings {
  pub readonly roots: List<Root>,  // With the best backed first.
  positions: Map<Int, Int>,  // For each cause, where the root that it's part of is in `roots`.
  chains: Chains,
}
  claim every cause, at in @positions { 0 <= at < @roots.size and @roots[at].members.has(cause) }
  claim every root in @roots {
    every cause in root.members { @positions.has(cause) }
  }

// Returns the root that the cause is, or is part of.
pub fn Findings.root_of(self, cause: Int) -> read Root? {
  claim (result is not none) == any root in @roots { root.members.has(cause) }
  claim if result is some(root) { root.members.has(cause) and @roots.has(root) }

  @roots[try @positions.get(cause)]
}

// Returns the first cause of each root that has the cause or drives it, in the roots' order.
pub fn Findings.roots_behind(self, cause: Int) -> List<Int> {
  is_behind = @chains.behind([cause])
  @roots.map(root => root.members[0]).filter(first => is_behind[first])
}

spec fn is_written_under(
  cause: Int,
  entry: Entry,
  entries: [Entry],
  by_key: Map<Text, Cause>,
) -> Bool {
  any child in entry.children {
    entries.get(child) is some(below) and is_place_of(below, cause, by_key)
  }
}

spec fn is_place_of(entry: Entry, cause: Int, by_key: Map<Text, Cause>) -> Bool {
  by_key.get(entry.key) is some(listed) and listed.index == cause
}

// There's a link for each cause that's directly under another in any place, and no other link.
spec fn are_links_of(links: [Link], entries: [Entry], by_key: Map<Text, Cause>) -> Bool {
  every cause: Int {
    every explained: Int {
      links.has((cause, explained)) == any entry in entries {
        entry.depth >= 2
          and is_place_of(entry, explained, by_key)
          and is_written_under(cause, entry, entries, by_key)
      }
    }
  }
}

// The root's first cause drives whatever drives it, and the root has just those.
spec fn has_its_causes(root: Root, size: Int, links: [Link]) -> Bool {
  root.members.size > 0
    and (every cause in root.members { 0 <= cause < size })
    and is_in_a_root(size, links, root.members[0])
    and every cause in 0..size {
      root.members.has(cause) == leads_to(links, cause, root.members[0])
    }
}

// Each person has one ballot, so each counts once or not at all.
spec fn backers_of(cause: Int, links: [Link], ballots: [List<Int>]) -> Int {
  ballots.count(ballot => any voted in ballot { leads_to(links, cause, voted) })
}

spec fn drives_heading(
  cause: Int,
  links: [Link],
  position: Int,
  entries: [Entry],
  by_key: Map<Text, Cause>,
) -> Bool {
  0 <= position < entries.size and entries[position].depth == 1 and any other: Int {
    is_written_under(other, entries[position], entries, by_key) and leads_to(links, cause, other)
  }
}

// These are the headings that the cause drives among the first `count` entries, in order.
spec fn are_headings_of(
  headings: [Int],
  cause: Int,
  links: [Link],
  count: Int,
  entries: [Entry],
  by_key: Map<Text, Cause>,
) -> Bool {
  (every at in 1..headings.size { headings[at - 1] < headings[at] })
    and (every position in headings { 0 <= position < count })
    and every position in 0..count {
      headings.has(position) == drives_heading(cause, links, position, entries, by_key)
    }
}

spec fn comes_before(a: Root, b: Root) -> Bool {
  if a.backers != b.backers { return a.backers > b.backers }
  if a.headings.size != b.headings.size { return a.headings.size > b.headings.size }
  a.members.size > 0 and b.members.size > 0 and a.members[0] < b.members[0]
}

// `by_key` has the causes of `entries`.
pub fn find_roots(entries: [Entry], by_key: Map<Text, Cause>, top: Top) -> Findings {
  claim are_links_of(result.chains.links, entries, by_key)
  claim every root in result.roots { has_its_causes(root, by_key.size, result.chains.links) }

  // No cause is lost, and no root comes twice.
  claim every cause in 0..by_key.size {
    any root in result.roots { leads_to(result.chains.links, root.members[0], cause) }
  }

  claim every j, later in result.roots {
    every earlier in result.roots[..j] { earlier.members[0] != later.members[0] }
  }

  claim every root in result.roots {
    root.backers
      == backers_of(root.members[0], result.chains.links, ballots_in(by_key.values()).values())
  }

  claim every root in result.roots {
    are_headings_of(
      root.headings,
      root.members[0],
      result.chains.links,
      entries.size,
      entries,
      by_key,
    )
  }

  claim every root in result.roots {
    root.rank == 1 + result.roots.count(other => other.backers > root.backers)
      and root.is_first == (root.backers > 0 and root.rank <= top)
  }

  claim every j, later in result.roots {
    every earlier in result.roots[..j] { comes_before(earlier, later) }
  }

  // No root is passed over for one with the same backers or fewer.
  claim every root in result.roots {
    every other in result.roots {
      if other.is_first and root.backers >= other.backers { root.is_first }
    }
  }

  all = by_key.values()
  chains = Chains(all.size, links_in(entries, by_key))
  (backers, headings) =
    (count_backers(chains, ballots_in(all).values()), driven_headings(chains, entries, by_key))

  // The causes of a circle all drive the same things, so the first can stand for the rest.
  groups = chains.roots()
  support = groups.map(members => backers[members[0]])
  is_first = ranking.in_top(support, top)
  var roots = List.filled_by(groups.size, at => Root {
    members: groups[at],
    // Whatever drives a root's cause is in that root too, so a deeper cause closes a circle.
    is_circle: all[groups[at][0]].has_deeper_cause,
    backers: support[at],
    headings: headings[groups[at][0]],
    rank: ranking.rank(support[at], support),
    is_first: is_first[at],
  })

  prove every root in roots {
    root.rank == 1 + roots.count(other => other.backers > root.backers)
  }

  roots.sort_by(root => (-root.backers, -root.headings.size, root.members[0]))
  Findings { positions: positions_in(roots), roots, chains }
}

fn positions_in(roots: [Root]) -> Map<Int, Int> {
  claim every cause, at in result { 0 <= at < roots.size and roots[at].members.has(cause) }
  claim every root in roots {
    every cause in root.members { result.has(cause) }
  }

  var positions = Map<Int, Int>()
  for position, root in roots {
    for cause in root.members { positions[cause] = position }
  }

  positions
}

fn causes_under(entry: Entry, entries: [Entry], by_key: Map<Text, Cause>) -> List<Int> {
  claim every cause: Int {
    result.has(cause) == is_written_under(cause, entry, entries, by_key)
  }

  entry.children.map(child => by_key[entries[child].key].index)
}

fn links_in(entries: [Entry], by_key: Map<Text, Cause>) -> List<Link> {
  claim are_links_of(result, entries, by_key)

  var links = List<Link>()
  for at, entry in entries {
    invariant every cause: Int {
      every explained: Int {
        links.has((cause, explained)) == any seen in entries[..at] {
          seen.depth >= 2
            and is_place_of(seen, explained, by_key)
            and is_written_under(cause, seen, entries, by_key)
        }
      }
    }

    if not entry.is_cause() { continue }

    explained = by_key[entry.key].index
    links.append(causes_under(entry, entries, by_key).map(cause => (cause, explained)))
  }

  links
}

// Returns the causes that each person voted for.
fn ballots_in(all: [Cause]) -> Map<Text, List<Int>> {
  claim every voter: Text {
    every index: Int {
      (result.get(voter) is some(ballot) and ballot.has(index))
        == (0 <= index < all.size and all[index].voters.has(voter))
    }
  }

  var ballots = Map<Text, List<Int>>()
  for index, cause in all {
    invariant every voter: Text {
      every seen: Int {
        (ballots.get(voter) is some(ballot) and ballot.has(seen))
          == (0 <= seen < index and all[seen].voters.has(voter))
      }
    }

    for voter in cause.voters {
      invariant every name: Text {
        every seen: Int {
          (ballots.get(name) is some(ballot) and ballot.has(seen))
            == (0 <= seen <= index
              and all[seen].voters.has(name)
              and (seen < index or not _rest.has(name)))
        }
      }

      ballots.get_or_insert(voter, []).push(index)
    }
  }

  ballots
}

// Returns, for each cause, how many people voted for it or for one that it drives. It follows all
// of a person's votes back at once, so they can't be counted twice.
fn count_backers(chains: Chains, ballots: [List<Int>]) -> List<Int> {
  claim result.size == chains.size
  claim every cause, count in result { count == backers_of(cause, chains.links, ballots) }

  var counts = List.filled(chains.size, 0)
  for at, ballot in ballots {
    // The counts are those of the people so far.
    invariant every cause, count in counts {
      count == backers_of(cause, chains.links, ballots[..at])
    }

    for cause, is_backed in chains.behind(ballot) { counts[cause] += Int(is_backed) }
  }

  counts
}

// Returns, for each cause, the positions of the headings that it drives, in order.
fn driven_headings(chains: Chains, entries: [Entry], by_key: Map<Text, Cause>) -> List<List<Int>> {
  claim result.size == chains.size
  claim every cause, driven in result {
    are_headings_of(driven, cause, chains.links, entries.size, entries, by_key)
  }

  var headings = List.filled(chains.size, List<Int>())
  for position, entry in entries {
    invariant every cause, driven in headings {
      are_headings_of(driven, cause, chains.links, position, entries, by_key)
    }

    if not entry.is_heading() { continue }

    is_behind = chains.behind(causes_under(entry, entries, by_key))
    for cause, drives in is_behind {
      if drives { headings[cause].push(position) }
    }
  }

  headings
}
