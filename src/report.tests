import ./model
import ./samples { Mention, ShortSample, WideTop, each_large_meeting, notes_from, report_on }

test "a root is backed by those who voted for what it drives, in any place" {
  notes = """
    Late
    Staff
      Too few officers [Ana, Bo]
        Hiring freeze [Cy]
    Systems
      Too few officers [Ana]
      Rework [Di]
        Haste
          Rework
    """
  expect report_on(notes, 1) == """
    Late

    Fix first
    1. #2 Hiring freeze [3 backers; drives Staff · Systems]

    Other roots
    2. #3 Rework + #4 Haste [circle; 1 backer; drives Systems]

    Best supported
    #1 Too few officers [2 votes; from #2]

    """
}

test "roots that tie share a rank, and the one that drives more headings comes first" {
  notes = """
    Visas are late
    People
      Too few officers [Ana, Bo, Cy]
        Leave overlaps
        Temps arrive late [Ana]
          Budget is signed in May
    Technology
      Kit fails [Ana, Di]
        Contract lapsed
          Budget is signed in May
    Premises
      Power cuts [Ed]
        Contract lapsed
      Small waiting room
    Process
      Files are returned [Bo, Di]
        Old checklist [Flo]
    Applicants
      Files are returned [Di]
    """
  expect report_on(notes, 2) == """
    Visas are late

    Fix first
    1. #4 Budget is signed in May [5 backers; drives People · Technology · Premises]
    2. #10 Old checklist [3 backers; drives Process · Applicants]
    2. #2 Leave overlaps [3 backers; drives People]

    Other roots
    4. #8 Small waiting room [0 backers; drives Premises]

    Best supported
    #1 Too few officers [3 votes; from #4, #2]
    #5 Kit fails [2 votes; from #4]
    #9 Files are returned [2 votes; from #10]

    """
}

test "a circle is one root, unless another cause drives it" {
  notes = """
    Late
    Staff
      Backlog [Ana, Bo]
        Status calls [Cy]
          Backlog
          No tracking
      Turnover [Di]
        Low morale
    Managers
      Low morale [Di, Ed]
        Turnover
      Backlog
        Turnover
    Applicants
      Rumours
        Rumours [Flo]
    """
  expect report_on(notes, 3) == """
    Late

    Fix first
    1. #4 Turnover + #5 Low morale [circle; 5 backers; drives Staff · Managers]
    2. #3 No tracking [3 backers; drives Staff · Managers]
    3. #6 Rumours [circle; 1 backer; drives Applicants]

    Best supported
    #1 Backlog [2 votes; from #4, #3]
    #5 Low morale [2 votes; a root]
    #2 Status calls [1 vote; from #4, #3]
    #4 Turnover [1 vote; a root]
    #6 Rumours [1 vote; a root]

    """
}

test "words are as first written, and a heading is never a cause" {
  notes = """
    Late  & <lost>
    1. Training
      - No trainer. [Ana and Bo]
    2. Staff
      - Training [Cy]
        - Low budget
      - Errors [ana]
        - NO TRAINER
    TRAINING.
      - Errors
    """
  expect report_on(notes, 3) == """
    Late & <lost>

    Fix first
    1. #1 No trainer. [2 backers; drives Training · Staff]
    2. #3 Low budget [1 backer; drives Staff]

    Best supported
    #1 No trainer. [2 votes; a root]
    #2 Training [1 vote; from #3]
    #4 Errors [1 vote; from #1]

    """
}

test "an empty section is left out" {
  expect report_on("Late\nStaff\n", 3) == "Late\n"
  expect report_on("Late\nStaff\n  Leave\n  Hiring freeze [Ana]\nSystems\n", 0) == """
    Late

    Other roots
    1. #2 Hiring freeze [1 backer; drives Staff]
    2. #1 Leave [0 backers; drives Staff]

    """
}

test "forty layers, whose routes double at each, are traced at once" {
  var notes = "Late\nStaff\n  a1 [Ana]\n  b1 [Ana, Bo]\nSystems\n"
  for layer in 1..40 {
    deeper = "    a{layer + 1}\n    b{layer + 1}{if layer == 39 { " [Cy]" } else { "" }}\n"
    notes.add("  a{layer}\n{deeper}  b{layer}\n{deeper}")
  }

  expect report_on(notes, 3) == """
    Late

    Fix first
    1. #80 b40 [3 backers; drives Staff · Systems]
    2. #79 a40 [2 backers; drives Staff · Systems]

    Best supported
    #2 b1 [2 votes; from #80, #79]
    #1 a1 [1 vote; from #80, #79]
    #80 b40 [1 vote; a root]

    """
}

test "a count of a thousand or more has no commas" {
  voters = List.filled_by(1000, n => "Voter {n}").join(", ")
  expect report_on("Late\nA\n x [{voters}]", 1)
    == "Late\n\nFix first\n1. #1 x [1000 backers; drives A]\n\nBest supported\n#1 x [1000 votes; a root]\n"
}

test "a cause keeps its written number, and the others are numbered among themselves" {
  notes = "Late\nStaff\n  Too few officers [Ana, Bo]\n    #12 Hiring freeze [Cy]\n"
    + "Systems\n  Old scanners [Di]\n"
  expect report_on(notes, 1) == """
    Late

    Fix first
    1. #12 Hiring freeze [3 backers; drives Staff]

    Other roots
    2. #2 Old scanners [1 backer; drives Systems]

    Best supported
    #1 Too few officers [2 votes; from #12]

    """
}

test "tied roots, a circle and tied causes go by written numbers" {
  notes = """
    Late
    Staff
      #40 Backlog [Ana]
        #20 Slow vetting
        #30 Rework [Ana]
          #9 Haste
            Rework
      Old scanners [Cy]
    """
  expect report_on(notes, 3) == """
    Late

    Fix first
    1. #1 Old scanners [1 backer; drives Staff]
    1. #9 Haste + #30 Rework [circle; 1 backer; drives Staff]
    1. #20 Slow vetting [1 backer; drives Staff]

    Best supported
    #1 Old scanners [1 vote; a root]
    #30 Rework [1 vote; a root]
    #40 Backlog [1 vote; from #9, #20]

    """
}

fn modeled_report(mentions: [Mention], top: Int) -> List<Text> {
  (modeled, roots) = (model.causes_of(mentions, top), model.roots_of(mentions, top))
  names = Map.of(modeled, cause => {
    (cause.number, "#{cause.number} {model.first_wording(mentions, cause.topic)}")
  })

  var lines: List<Text> = ["Visas are late"]
  for at, root in roots {
    if at == 0 or root.is_first != roots[at - 1].is_first {
      lines.append(["", if root.is_first { "Fix first" } else { "Other roots" }])
    }

    var facts: List<Text> = if root.is_circle { ["circle"] } else { [] }
    facts.push(root.backers.with_noun("backer", "backers"))
    facts.push("drives {root.headings.join(" · ")}")
    lines.push("{root.rank}. {root.numbers.map(n => names[n]).join(" + ")} [{facts.join("; ")}]")
  }

  for at, cause in modeled.filter(cause => cause.is_best).sorted_by(cause => -cause.votes) {
    if at == 0 { lines.append(["", "Best supported"]) }
    drivers = roots.filter(root => root.driven.has(cause.topic)).map(root => "#{root.numbers[0]}")
    is_root = roots.any(root => root.numbers.has(cause.number))
    origin = if is_root { "a root" } else { "from {drivers.join(", ")}" }
    lines.push("{names[cause.number]} [{cause.votes.with_noun("vote", "votes")}; {origin}]")
  }

  lines
}

fn expect_the_report_to_match_the_model(mentions: [Mention], top: Top) {
  expect report_on(notes_from(mentions), top) == modeled_report(mentions, top).join("\n") + "\n"
}

test "a short meeting's report matches a plain model" (sample: ShortSample, top: WideTop) {
  expect_the_report_to_match_the_model(sample.mentions(), top)
}

test "a large meeting's report matches a plain model" (seed: u16, top: WideTop) {
  expect_the_report_to_match_the_model(each_large_meeting(seed), top)
}
