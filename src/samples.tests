// Generated meetings, for the tests of several modules.
import random
import ./outline
import ./picture
import ./report

// With so few, the same words often turn up in several places.
pub table Phrase | text: Str {
  leave          | "Leave"
  freeze         | "Hiring freeze"
  loud_freeze    | "HIRING  FREEZE"
  markup         | "R&D <b> \"forms\""
  long           | "Applicants bring photographs of the wrong size and have to come back another day"
  unbroken       | "Aufenthaltserlaubnisverlängerungsantrag"
}

// Each is one character to a reader, in a script that uses spaces.
pub table Character | text: Str {
  wide              | "W"
  narrow            | "i"
  accented          | "e\u{301}"
  soft_hyphenated   | "m\u{ad}"
  cyrillic          | "Ж"
  arabic            | "ش"
  korean            | "한"
  hindi             | "कि"
  digit             | "7"
  slash             | "/"
  hyphen            | "-"
}

pub type Spelling = List<Character> where 1 <= it.size <= 30
pub type Length = Int where 1 <= it <= 30

// Its spelling is repeated to make up its length.
pub data Word { spelling: Spelling, length: Length }

pub fn Word.text(self) -> Text {
  List.filled_by(@length, at => "{@spelling[at % @spelling.size].text}").join("")
}

pub type Sentence = List<Word> where 1 <= it.size <= 5

pub fn text_of(sentence: Sentence) -> Text { sentence.map(word => word.text()).join(" ") }

pub type Voter = ana | bo | cy

// How a line is indented, compared with the one before.
pub type Move = deeper | same | shallower | heading

pub data Remark { move: Move, phrase: Phrase, voters: List<Voter> }

pub type Meeting = List<Remark> where it.size <= 40

// Values of `--top`. A small one puts the cutoff among a short meeting's few causes, where it
// decides what's highlighted. A wide one also reaches far down a large meeting's lists.
pub type SmallTop = Int where 0 <= it <= 6
pub type WideTop = Int where 0 <= it <= 20

// A line of the notes. `path` has the topics that lead to it from its heading, and ends with its
// own. Lines with the same topic name the same thing, however `text` spells it.
pub data Mention { path: List<Text>, text: Text, voters: List<Text>, number: Int? = none }

fn depth_after(depth: Int, move: Move) -> Int {
  match move {
    :deeper => depth + 1
    :same => max(depth, 1)
    :shallower => if depth > 2 { depth - 1 } else { depth + 1 }
    :heading => 1
  }
}

fn add_mention(edit mentions: List<Mention>, move: Move, topic: Str, text: Str, voters: [Text]) {
  var path: List<Text> = mentions.last()?.path else []
  path.truncate(depth_after(path.size, move) - 1)
  path.push(topic)
  mentions.push(Mention { path, text, voters: if path.size > 1 { copy voters } else { [] } })
}

pub fn short_meeting(meeting: [Remark]) -> List<Mention> {
  var mentions = List<Mention>()
  for Remark { move, phrase, voters } in meeting {
    topic = if phrase == :loud_freeze { Phrase.freeze } else { phrase }
    add_mention(edit mentions, move, topic.name, phrase.text, voters.map(voter => "{voter.name}"))
  }

  mentions
}

// Has what a generated list is too short for: a dozen or more headings, long chains of causes, many
// shared roots, and numbers and votes of two digits.
pub fn long_meeting(seed: Int) -> List<Mention> {
  var rng = random.new(seed), mentions = List<Mention>(), topic = 0
  for _ in 0..120 {
    move = Move.all[rng.weighted([4.0, 4.0, 1.0, 1.0]) else panic("the weights are positive")]

    // Even topics are never explained, so that they can be shared roots.
    was_root = topic % 2 == 0 and mentions.last() is some(last) and last.path.size > 1
    topic = rng.below(40)
    text = "{Phrase.all[topic % Phrase.all.size].text} {topic}"
    voters = List.filled_by(rng.below(3) * rng.below(5), _ => "Voter {rng.below(20)}")
    add_mention(
      edit mentions,
      if was_root and move == :deeper { :same } else { move },
      "{topic}",
      if rng.chance(0.2) { text.upper_ascii() } else { text },
      voters,
    )
  }

  mentions
}

// In the other meetings nearly every cause drives every other. This has many separate roots, which
// include circles of several sizes, and their backers differ.
pub fn sparse_meeting(seed: Int) -> List<Mention> {
  var rng = random.new(seed), mentions = List<Mention>()
  for _ in 0..16 {
    heading = "{rng.below(5)}"
    add_mention(edit mentions, :heading, heading, "Topic {heading}", [])
    var chain = List.filled_by(1 + rng.below(3), _ => rng.below(60))
    if rng.chance(0.25) { chain.push(chain[0]) }
    for topic in chain {
      voters = List.filled_by(rng.below(3), _ => "Voter {rng.below(12)}")
      add_mention(edit mentions, :deeper, "{topic}", "Topic {topic}", voters)
    }
  }

  mentions
}

// Writes numbers on about half of the causes, each on only some of its lines. Many are low enough
// to be in the way of the other causes, and the rest have up to six digits.
pub fn with_written_numbers(take mentions: List<Mention>, seed: Int) -> List<Mention> {
  var rng = random.new(seed), chosen = Map<Text, Int>()
  for edit mention in mentions {
    if mention.path.size < 2 or rng.chance(0.5) { continue }

    topic = mention.path[mention.path.size - 1]
    number = 1 + rng.below([3, 12, 999, 999_999][rng.below(4)])
    if not chosen.has(topic) and not chosen.values().has(number) { chosen[topic] = number }
    if chosen.get(topic) is some(own) { mention.number = own }
  }

  mentions
}

// A short meeting, which has numbers written on it if there's a seed for them.
pub data ShortSample { meeting: Meeting, number_seed: u16? }

pub fn ShortSample.mentions(self) -> List<Mention> {
  plain = short_meeting(@meeting)
  if @number_seed is some(seed) { with_written_numbers(plain, seed) } else { plain }
}

pub fn ShortSample.notes(self) -> Text { notes_from(@mentions()) }

// Has the test run on a long meeting and a sparse one, each with and without written numbers. A
// slow test gets fewer inputs, so these go in a test of their own, apart from the short meetings.
pub fn each_large_meeting(seed: Int) -> List<Mention> {
  plain = each(long_meeting(seed), sparse_meeting(seed))
  each(plain, with_written_numbers(plain, seed))
}

pub fn notes_from(mentions: [Mention]) -> Text {
  var notes = "Visas are late\n"
  for Mention { path, text, voters, number } in mentions {
    label = if number is some(written) { "#{written} " } else { "" }
    notes.add("{" ".repeat(path.size)}{label}{text} [{voters.join(", ")}]\n")
  }

  notes
}

pub fn notes_of(meeting: [Remark]) -> Text { notes_from(short_meeting(meeting)) }

pub fn picture_of(notes: Str, top: Int = 3, is_traced: Bool = false) -> Text {
  picture.draw(outline.parse(notes), top, is_traced)
}

pub fn report_on(notes: Str, top: Int) -> Text { report.write(outline.parse(notes), top) }
