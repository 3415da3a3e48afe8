// Traces the causes to their roots, and says which roots to fix first.
import ./causes { Cause }
import ./chains { Chains, Link }
import ./outline { Entry }
import ./ranking { Top }

// A cause that nothing drives, or a vicious circle that no other cause drives.
pub data Root {
  numbers: List<Int>,  // Those of its causes, in order.
  is_circle: Bool,
  backers: Int,
  headings: List<Int>,  // The positions of those that it drives, in order.
  rank: Int,
  is_first: Bool,  // It's to fix first.
}

pub type Findings {
  pub readonly roots: List<Root>,  // With the best backed first.
  positions: Map<Int, Int>,  // By a cause's number, where the root that it's part of is in `roots`.
  links: Chains,
}

// Returns the root that the cause is, or is part of.
pub fn Findings.root_of(self, number: Int) -> read Root? { @roots[try @positions.get(number)] }

// Returns the lowest number of each root that has the cause or drives it, in the roots' order.
pub fn Findings.roots_behind(self, number: Int) -> List<Int> {
  is_behind = @links.behind([number - 1])
  @roots.map(root => root.numbers[0]).filter(lowest => is_behind[lowest - 1])
}

// `by_key` has the causes of `entries`. In the chains, a cause is its number less 1.
pub fn find_roots(entries: [Entry], by_key: Map<Text, Cause>, top: Top) -> Findings {
  all = by_key.values()
  links = Chains(all.size, links_in(entries, by_key))
  (backers, headings) = (count_backers(links, all), driven_headings(links, entries, by_key))

  // The causes of a circle all drive the same things, so the first can stand for the rest.
  groups = links.roots()
  support = groups.map(members => backers[members[0]])
  is_first = ranking.highlights(support, top)
  var roots = List.filled_by(groups.size, at => Root {
    numbers: groups[at].map(member => member + 1),
    is_circle: not all[groups[at][0]].is_root,
    backers: support[at],
    headings: headings[groups[at][0]],
    rank: ranking.rank(support[at], support),
    is_first: is_first[at],
  })

  roots.sort_by(root => (-root.backers, -root.headings.size, root.numbers[0]))
  var positions = Map<Int, Int>()
  for position, root in roots {
    for number in root.numbers { positions[number] = position }
  }

  Findings { roots, positions, links }
}

fn causes_under(entry: Entry, entries: [Entry], by_key: Map<Text, Cause>) -> List<Int> {
  entry.children.map(child => by_key[entries[child].key].number - 1)
}

fn links_in(entries: [Entry], by_key: Map<Text, Cause>) -> List<Link> {
  var links = List<Link>()
  for entry in entries {
    if entry.depth < 2 { continue }

    explained = by_key[entry.key].number - 1
    for cause in causes_under(entry, entries, by_key) { links.push((cause, explained)) }
  }

  links
}

// Returns, for each cause, how many people voted for it or for one that it drives. It follows all
// of a person's votes back at once, so they can't be counted twice.
fn count_backers(links: Chains, all: [Cause]) -> List<Int> {
  var ballots = Map<Text, List<Int>>()
  for index, cause in all {
    for voter in cause.voters { ballots.get_or_insert(voter, []).push(index) }
  }

  var counts = List.filled(all.size, 0)
  for _, ballot in ballots {
    for cause, is_backed in links.behind(ballot) { counts[cause] += Int(is_backed) }
  }

  counts
}

// Returns, for each cause, the positions of the headings that it drives, in order.
fn driven_headings(links: Chains, entries: [Entry], by_key: Map<Text, Cause>) -> List<List<Int>> {
  var headings = List.filled(by_key.size, List<Int>())
  for position, entry in entries {
    if entry.depth != 1 { continue }

    for cause, drives in links.behind(causes_under(entry, entries, by_key)) {
      if drives { headings[cause].push(position) }
    }
  }

  headings
}
