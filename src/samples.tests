// Generated meetings, for the tests of several modules.

// With so few, the same words often turn up in several places.
pub table Phrase | text: Str {
  leave          | "Leave"
  freeze         | "Hiring freeze"
  loud_freeze    | "HIRING  FREEZE"
  markup         | "R&D <b> \"forms\""
  long           | "Applicants bring photographs of the wrong size and have to come back another day"
  unbroken       | "Aufenthaltserlaubnisverlängerungsantrag"
}

pub type Voter = ana | bo | cy

// How a line is indented, compared with the one before.
pub type Move = deeper | same | shallower | heading

pub data Remark { move: Move, phrase: Phrase, voters: List<Voter> }

pub type Meeting = List<Remark> where it.size <= 40

// Headings have depth 1.
pub fn depths(meeting: [Remark]) -> List<Int> {
  var depth = 0
  meeting.map(remark => {
    depth = match remark.move {
      :deeper => depth + 1
      :same => max(depth, 1)
      :shallower => if depth > 2 { depth - 1 } else { depth + 1 }
      :heading => 1
    }

    depth
  })
}

pub fn notes_of(meeting: [Remark]) -> Text {
  var notes = "Visas are late\n"
  for index, depth in depths(meeting) {
    remark = meeting[index]
    voters = if depth > 1 { remark.voters.map(voter => voter.name).join(", ") } else { "" }
    notes.add("{" ".repeat(depth)}{remark.phrase.text} [{voters}]\n")
  }

  notes
}
