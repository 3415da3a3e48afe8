// A plain model of what a picture should say. It works from the generated mentions, and shares
// nothing with the program.
import ./samples { Mention }

pub data ModelCause {
  topic: Text,
  number: Int,
  votes: Int,
  places: Int,
  is_best: Bool,
  is_shared_root: Bool,
}

// Returns the first mention of each place. The picture numbers these bones from 1.
pub fn bones_of(mentions: [Mention]) -> List<Mention> {
  var bones = List<Mention>()
  for mention in mentions {
    if not bones.any(bone => bone.path == mention.path) { bones.push(mention) }
  }

  bones
}

pub fn is_place_of(path: [Text], topic: Str) -> Bool {
  path.size >= 2 and path[path.size - 1] == topic
}

fn votes_for(mentions: [Mention], topic: Str) -> Int {
  var voters = List<Text>()
  for mention in mentions.filter(mention => is_place_of(mention.path, topic)) {
    for voter in mention.voters { voters.push_unique(voter) }
  }

  voters.size
}

// Returns the causes in the order of their numbers. `top` is at least 1.
pub fn causes_of(mentions: [Mention], top: Int) -> List<ModelCause> {
  bones = bones_of(mentions)
  var topics = List<Text>()
  for Mention { path, .. } in mentions {
    if path.size >= 2 { topics.push_unique(path[path.size - 1]) }
  }

  cutoff = topics.map(topic => votes_for(mentions, topic)).sorted().reversed().get(top - 1) else 0
  List.filled_by(topics.size, index => {
    topic = topics[index]
    votes = votes_for(mentions, topic)
    places = bones.filter(bone => is_place_of(bone.path, topic))
    is_explained = bones.any(bone => is_place_of(bone.path[..bone.path.size - 1], topic))
    ModelCause {
      topic,
      number: index + 1,
      votes,
      places: places.size,
      is_best: votes > 0 and votes >= cutoff,
      is_shared_root: not is_explained and places.any(place => place.path[0] != places[0].path[0]),
    }
  })
}

pub fn ModelCause.look(self) -> Text {
  var looks = List<Text>()
  if @is_best { looks.push("gold") }
  if @places > 1 {
    looks.push(if @is_shared_root { "diamond" } else { "dashed" })
  }

  looks.join(" ")
}

test "long meetings have all that they're meant to" {
  mentions = samples.long_meeting(0)
  causes = causes_of(mentions, 3)
  expect bones_of(mentions).count(bone => bone.path.size == 1) >= 12
  expect mentions.any(mention => mention.path.size >= 5)
  expect causes.count(cause => cause.is_shared_root) > 6
  expect causes.any(cause => cause.number >= 10 and cause.votes >= 10)
}
