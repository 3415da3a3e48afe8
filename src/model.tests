// A plain model of what a picture should say. It works from the generated mentions, and shares
// nothing with the program.
import ./samples { Mention }

pub data ModelCause {
  topic: Text,
  number: Int,
  votes: Int,
  places: Int,
  is_best: Bool,
  is_shared_root: Bool,
  has_star: Bool = false,
}

// Returns the first mention of each place. The picture numbers these bones from 1.
pub fn bones_of(mentions: [Mention]) -> List<Mention> {
  var bones = List<Mention>()
  for mention in mentions {
    if not bones.any(bone => bone.path == mention.path) { bones.push(mention) }
  }

  bones
}

pub fn is_place_of(path: [Text], topic: Str) -> Bool {
  path.size >= 2 and path[path.size - 1] == topic
}

fn votes_for(mentions: [Mention], topic: Str) -> Int {
  var voters = List<Text>()
  for mention in mentions.filter(mention => is_place_of(mention.path, topic)) {
    for voter in mention.voters { voters.push_unique(voter) }
  }

  voters.size
}

pub fn written_number(mentions: [Mention], topic: Str) -> Int? {
  mentions.filter(line => is_place_of(line.path, topic)).filter_map(line => line.number).first()
}

pub fn cause_numbered(causes: [ModelCause], number: Int) -> ModelCause {
  causes.filter(cause => cause.number == number)[0]
}

// Returns the causes in the order of their numbers.
pub fn causes_of(mentions: [Mention], top: Int) -> List<ModelCause> {
  bones = bones_of(mentions)
  var topics = List<Text>()
  for Mention { path, .. } in mentions {
    if path.size >= 2 { topics.push_unique(path[path.size - 1]) }
  }

  cutoff = topics.map(topic => votes_for(mentions, topic)).sorted().reversed().get(top - 1) else 0
  unwritten = topics.filter(topic => written_number(mentions, topic) is none)
  free = List.filled_by(topics.size, n => n + 1).filter(n => mentions.all(line => line.number != n))
  causes = topics.map(topic => {
    votes = votes_for(mentions, topic)
    places = bones.filter(bone => is_place_of(bone.path, topic))
    is_explained = bones.any(bone => is_place_of(bone.path[..bone.path.size - 1], topic))
    ModelCause {
      topic,
      number: if unwritten.find(topic) is some(turn) {
        free[turn]
      } else {
        written_number(mentions, topic) else panic("it has one")
      },
      votes,
      places: places.size,
      is_best: top > 0 and votes > 0 and votes >= cutoff,
      is_shared_root: not is_explained and places.any(place => place.path[0] != places[0].path[0]),
    }
  })

  causes.sorted_by(cause => cause.number)
}

pub fn ModelCause.look(self) -> Text {
  var looks = List<Text>()
  if @is_best { looks.push("gold") }
  if @places > 1 or @is_shared_root {
    looks.push(if @is_shared_root { "diamond" } else { "dashed" })
  }

  if @has_star { looks.push("star") }
  looks.join(" ")
}

pub fn wording(mention: Mention) -> Text { mention.text.words().list().join(" ") }

pub fn first_wording(mentions: [Mention], topic: Str) -> Text {
  wording(mentions.filter(mention => is_place_of(mention.path, topic))[0])
}

pub data ModelRoot {
  numbers: List<Int>,
  is_circle: Bool,
  driven: List<Text>,  // The topics of the causes that it drives.
  backers: Int,
  headings: List<Text>,  // As they're first written.
  rank: Int,
  is_first: Bool,
}

// Returns the topics of the causes that this one drives.
pub fn driven_by(mentions: [Mention], topic: Str) -> List<Text> {
  var driven = List<Text>()
  loop {
    known = driven.size
    for Mention { path, .. } in mentions {
      if path.size >= 3 and (is_place_of(path, topic) or driven.has(path[path.size - 1])) {
        driven.push_unique(path[path.size - 2])
      }
    }

    if driven.size == known { return driven }
  }
}

// Returns the roots in their order.
pub fn roots_of(mentions: [Mention], top: Int) -> List<ModelRoot> {
  (bones, causes) = (bones_of(mentions), causes_of(mentions, 1))
  driven = Map.of(causes, cause => (cause.number, driven_by(mentions, cause.topic)))
  var roots = List<ModelRoot>()
  for cause in causes {
    drivers = causes.filter(other => driven[other.number].has(cause.topic))
    if drivers.any(driver => not driven[cause.number].has(driver.topic)) { continue }

    reach = driven[cause.number] + [cause.topic]
    lines = mentions.filter(mention => reach.any(topic => is_place_of(mention.path, topic)))
    ribs = lines.filter(line => line.path.size == 2).map(line => [line.path[0]])
    numbers = if drivers.is_empty() { [cause.number] } else { drivers.map(other => other.number) }
    if numbers[0] != cause.number { continue }

    roots.push(ModelRoot {
      numbers,
      is_circle: not drivers.is_empty(),
      driven: driven[cause.number],
      backers: Set.of(lines.flat_map(line => line.voters)).size,
      headings: bones.filter(bone => ribs.any(rib => bone.path == rib)).map(wording),
      rank: 0,
      is_first: false,
    })
  }

  roots.sorted_by(root => (-root.backers, -root.headings.size)).map(root => {
    rank = 1 + roots.count(other => other.backers > root.backers)
    ModelRoot { ..root, rank, is_first: root.backers > 0 and rank <= top }
  })
}

// Returns the causes as the picture marks them.
pub fn marked_causes_of(mentions: [Mention], top: Int, is_traced: Bool) -> List<ModelCause> {
  if not is_traced { return causes_of(mentions, top) }

  roots = roots_of(mentions, top)
  causes_of(mentions, top).map(cause => {
    own = roots.filter(root => root.numbers.has(cause.number))
    ModelCause {
      ..cause,
      is_shared_root: own.any(root => not root.is_circle and root.headings.size >= 2),
      has_star: own.any(root => root.is_first),
    }
  })
}

test "sparse meetings have all that they're meant to" {
  roots = List.filled_by(10, seed => roots_of(samples.sparse_meeting(seed), 3)).flat_map(r => r)
  expect roots.any(root => root.is_circle and root.numbers.size == 1)
  expect roots.any(root => root.numbers.size >= 3 and root.is_first)
  expect roots.any(root => root.headings.size >= 3 and root.driven.size >= 5)
  expect roots.any(root => root.backers == 0) and roots.any(root => root.rank >= 10)
}

test "long meetings have all that they're meant to" {
  mentions = samples.long_meeting(0)
  causes = causes_of(mentions, 3)
  expect bones_of(mentions).count(bone => bone.path.size == 1) >= 12
  expect mentions.any(mention => mention.path.size >= 5)
  expect causes.count(cause => cause.is_shared_root) > 6
  expect causes.any(cause => cause.number >= 10 and cause.votes >= 10)
}

test "numbered meetings have all that they're meant to" {
  mentions = samples.with_written_numbers(samples.sparse_meeting(0), 0)
  causes = causes_of(mentions, 3)
  unwritten = causes.filter(cause => written_number(mentions, cause.topic) is none)
  expect unwritten.any(cause => cause.number > unwritten.size)
  expect causes.any(cause => cause.number > 99_999)

  // A cause's first line needn't be the one with its number.
  expect causes.any(cause => {
    lines = mentions.filter(line => is_place_of(line.path, cause.topic))
    lines[0].number is none and lines.any(line => line.number is not none)
  })
}
