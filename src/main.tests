// These tests run the real main on a simulated machine.
import server/scenarios { CommandResult, read_file, run_command, write_file }
import ./samples { Meeting, notes_of, picture_of }

const notes = "Late\nPeople\n  Leave [Ana]\n    Freeze [Ana, Bo]\nTools\n  Freeze [Bo]\n"

fn with_tool(scene: fn()) {
  scenarios.run(main, autostart: false, files: [("notes", notes)], scene)
}

test "notes come from a file or from standard input" with scenarios {
  with_tool(() => {
    expect run_command("notes") == CommandResult { stdout: picture.draw(outline.parse(notes), 3) }
    expect run_command("", input: notes) == run_command("notes")
    expect run_command("-", input: notes) == run_command("notes")
  })
}

test "a mistake in the notes exits with 1, and a missing file with 2" with scenarios {
  with_tool(() => {
    expect run_command("", input: "Late\nPeople [Ana]") == CommandResult {
      exit_code: 1,
      stderr: "fishbone: line 2: votes go on causes, not on the problem or a heading\n",
    }

    expect run_command("x")
      == CommandResult { exit_code: 2, stderr: "fishbone: \"x\": no such file or folder\n" }
  })
}

test "an \"and\" with no name after it is a mistake in the notes" with scenarios {
  with_tool(() => {
    expect run_command("", input: "Late\nStaff\n  Hiring freeze [Ana and]\n") == CommandResult {
      exit_code: 1,
      stderr: "fishbone: line 3: a voter's name is missing beside \"and\" or \"&\"\n",
    }
  })
}

test "a mistake in a written number is reported with its line" with scenarios {
  (lines, message) = each(
    ("  #0 Hiring freeze", "line 3: a cause's number has to be from 1 to 999999"),
    ("  Old scanners\n  #1000000 Freeze", "line 4: a cause's number has to be from 1 to 999999"),
    ("\n  Old scanners\n    #5 [Ana]", "line 5: expected some words"),
    ("  #5 Leave\n  #5 Freeze", "line 4: this number is written on a different cause above"),
    ("  #5 Leave\n  #6 Leave", "line 4: this cause has a different number written on it above"),
  )
  with_tool(() => {
    expect run_command("", input: "Late\nStaff\n{lines}\n")
      == CommandResult { exit_code: 1, stderr: "fishbone: {message}\n" }
  })
}

test "--top sets how many causes are highlighted" with scenarios {
  with_tool(() => {
    golds = [0, 1, 2].map(top => {
      (fish, _) = run_command("notes --top {top}").stdout.cut_text("id=\"key\"")
      fish.count("#ffd866")
    })

    expect golds == [0, 2, 3]
    expect run_command("notes --top -1").exit_code == 2
  })
}

test "three causes are highlighted by default" with scenarios {
  with_tool(() => {
    ranked = "Late\nA\n w [a]\n x [a, b]\n y [a, b, c]\n z [a, b, c, d]"
    (fish, _) = run_command("", input: ranked).stdout.cut_text("id=\"key\"")
    expect fish.count("#ffd866") == 3
  })
}

test "--out saves what would have been printed" with scenarios {
  with_tool(() => {
    expect run_command("notes --out fish.svg") == CommandResult {}
    expect read_file("fish.svg") == run_command("notes").stdout
    expect run_command("notes -o nowhere/fish.svg").exit_code == 3
  })
}

const refused = CommandResult { exit_code: 2, stderr: "fishbone: --out would replace the notes\n" }

test "neither the notes nor an earlier picture are lost to a mistake" with scenarios {
  with_tool(() => {
    expect run_command("notes -o ./notes") == refused
    expect read_file("notes") == notes

    write_file("fish.svg", "earlier")
    expect run_command("-o fish.svg", input: "Late [Ana]").exit_code == 1
    expect read_file("fish.svg") == "earlier"
  })
}

test "the notes outlive a swap of their name and the picture's" with scenarios {
  with_tool(() => {
    expect run_command("notes --out fish.svg") == CommandResult {}
    expect run_command("fish.svg --out notes") == refused
    expect read_file("notes") == notes
  })
}

test "the notes outlive a pipe that drops their comments" with scenarios {
  with_tool(() => {
    written = "Late\r\n// May meeting\r\nStaff\r\n\tHiring freeze [Ana x2]\r\n"
    write_file("notes", written)
    expect run_command("--report --out notes", input: "Late\nStaff\n  Hiring freeze [Ana]\n")
      == refused
    expect read_file("notes") == written
  })
}

test "the notes outlive any run, however they're passed in" (meeting: Meeting) with scenarios {
  source = each("notes", "./notes", "-", "")
  out = each("notes", "./notes", "other", "new", "-")
  with_tool(() => {
    written = notes_of(meeting)
    write_file("notes", written)

    // Only its contents tell this file from the notes.
    write_file("other", "x".repeat(written.size))
    result = run_command("{source} --out {out}", input: written)
    expect read_file("notes") == written
    expect result.exit_code == if out.ends_with("notes") { 2 } else { 0 }
  })
}

const minutes = "Late\n\nFix first\n1. #2 Freeze [2 backers; drives People · Tools]\n\n"
  + "Best supported\n#2 Freeze [2 votes; a root]\n"

test "--report prints or saves text in place of the picture" with scenarios {
  with_tool(() => {
    expect run_command("notes --report --top 1") == CommandResult { stdout: minutes }
    expect run_command("--report --top 1 --out minutes", input: notes) == CommandResult {}
    expect read_file("minutes") == minutes
  })
}

test "--report has the picture's refusals and exit codes" with scenarios {
  (arguments, exit_code) = each(
    ("-o earlier", 1),
    ("notes --out notes", 2),
    ("missing", 2),
    ("notes --top -1", 2),
    ("notes -o nowhere/minutes", 3),
  )
  with_tool(() => {
    write_file("earlier", "kept")
    result = run_command("{arguments} --report", input: "Late [Ana]")
    expect result.exit_code == exit_code and result == run_command(arguments, input: "Late [Ana]")
    expect read_file("notes") == notes and read_file("earlier") == "kept"
  })
}

test "--trace draws the findings, unless --report is given too" with scenarios {
  with_tool(() => {
    for top in [0, 1] {
      expect run_command("notes --trace --top {top}")
        == CommandResult { stdout: picture_of(notes, top, is_traced: true) }
    }

    expect run_command("notes --trace --report --top 1") == CommandResult { stdout: minutes }
  })
}
