// These tests run the real main on a simulated machine.
import server/scenarios { CommandResult, read_file, read_file_bytes, run_command, write_file }
import ./samples { Meeting, Phrase, notes_of, picture_of }

const notes = "Late\nPeople\n  Leave [Ana]\n    Freeze [Ana, Bo]\nTools\n  Freeze [Bo]\n"

fn with_tool(scene: fn()) {
  scenarios.run(main, autostart: false, files: [("notes", notes)], scene)
}

test "notes come from a file or from standard input" with scenarios {
  with_tool(() => {
    expect run_command("notes") == CommandResult { stdout: picture.draw(outline.parse(notes), 3) }
    expect run_command("", input: notes) == run_command("notes")
    expect run_command("-", input: notes) == run_command("notes")
  })
}

const plain_picture: [u8] = embed "golden/plain.svg"
const traced_picture: [u8] = embed "golden/traced.svg"

// The other tests measure a picture, so only these two notice a size or a color that changes.
test "a picture with long words has exactly these bytes" with scenarios {
  input = """
    Delays at the Consulate-General
    Staff
      Rework [Ana]
        Telecommunications outage
          Non-machine-readable passports [Ana, Bo]
            Old forms
    Systems
      Rework
      Old forms
    """
  with_tool(() => {
    expect run_command("--top 1", input: input)
      == CommandResult { stdout: plain_picture.utf8_lossy() }
  })
}

test "a traced picture with a circle and Arabic has exactly these bytes" with scenarios {
  input = "Late\nStaff\n  Too few officers [Ana, Bo]\n    #123456 نظام VIS معطل [Cy]\n"
    + "Systems\n  Too few officers\n  Rework [Di]\n    Haste\n      Rework\n"
  with_tool(() => {
    expect run_command("--trace --top 2", input: input)
      == CommandResult { stdout: traced_picture.utf8_lossy() }
  })
}

test "notes from a word processor are read as they look" with scenarios {
  input = "\u{feff}// 7 May\r\nLate\r\n\r\nStaff\r\n\tConsul's diary is full [O'Neil, René]\r\n"
    + "\t\t// Ask the consul\r\n\t\tHiring freeze []\r\nSystems\r\n"
    + "\tCONSUL’S dia\u{ad}ry is full [O’Neil, Rene\u{301}, \u{200b}Bo]\r\n\tOld scanners [Bo]\r\n"
  with_tool(() => {
    expect run_command("- --report", input: input) == CommandResult {
      stdout: """
        Late

        Fix first
        1. #2 Hiring freeze [3 backers; drives Staff · Systems]
        2. #3 Old scanners [1 backer; drives Systems]

        Best supported
        #1 Consul's diary is full [3 votes; from #2]
        #3 Old scanners [1 vote; a root]

        """,
    }
  })
}

test "a mistake in the notes exits with 1, and a missing file with 2" with scenarios {
  with_tool(() => {
    expect run_command("", input: "Late\nPeople [Ana]") == CommandResult {
      exit_code: 1,
      stderr: "fishbone: line 2: votes go on causes, not on the problem or a heading\n",
    }

    expect run_command("", input: "Late\n// The first rib\nStaff [Ana]\n  Hiring freeze\n")
      == CommandResult {
        exit_code: 1,
        stderr: "fishbone: line 3: votes go on causes, not on the problem or a heading\n",
      }

    expect run_command("x")
      == CommandResult { exit_code: 2, stderr: "fishbone: \"x\": no such file or folder\n" }
  })
}

test "a mistake is reported with its line" with scenarios {
  (lines, message) = each(
    ("  Hiring freeze [Ana and]", "line 3: a voter's name is missing beside \"and\" or \"&\""),
    (
      "\tHiring freeze\n    Old scanners",
      "line 4: the indentation matches no line above it (check for a mix of tabs and spaces)",
    ),
    ("  #0 Hiring freeze", "line 3: a cause's number has to be from 1 to 999999"),
    ("  Old scanners\n  #1000000 Freeze", "line 4: a cause's number has to be from 1 to 999999"),
    ("\n  Old scanners\n    #5 [Ana]", "line 5: expected some words"),
    ("  #5 Leave\n  #5 Freeze", "line 4: this number is written on a different cause above"),
    (
      "  #12: Hiring freeze\nSystems\n  #12. Old scanners",
      "line 5: this number is written on a different cause above",
    ),
    ("  #12:", "line 3: expected some words"),
    ("  #5 Leave\n  #6 Leave", "line 4: this cause has a different number written on it above"),
    (
      "  #5 Hiring freeze\nSystems\n  Hiring freeze\n  #6 hiring freeze.",
      "line 6: this cause has a different number written on it above",
    ),
  )
  with_tool(() => {
    expect run_command(each("", "--report"), input: "Late\nStaff\n{lines}\n")
      == CommandResult { exit_code: 1, stderr: "fishbone: {message}\n" }
  })
}

test "--top sets how many causes are highlighted" with scenarios {
  with_tool(() => {
    golds = [0, 1, 2].map(top => {
      (fish, _) = run_command("notes --top {top}").stdout.cut_text("id=\"key\"")
      fish.count("#ffd866")
    })

    expect golds == [0, 2, 3]
    expect run_command("notes --top -1").exit_code == 2
  })
}

test "three causes are highlighted by default" with scenarios {
  with_tool(() => {
    ranked = "Late\nA\n w [a]\n x [a, b]\n y [a, b, c]\n z [a, b, c, d]"
    (fish, _) = run_command("", input: ranked).stdout.cut_text("id=\"key\"")
    expect fish.count("#ffd866") == 3
  })
}

test "--out saves what would have been printed" with scenarios {
  with_tool(() => {
    expect run_command("notes --out fish.svg") == CommandResult {}
    expect read_file("fish.svg") == run_command("notes").stdout
    expect run_command("notes -o nowhere/fish.svg").exit_code == 3
    expect run_command("--out nowhere/fish.svg", input: "Late\nStaff\n  Hiring freeze [Ana]\n")
      == CommandResult {
        exit_code: 3,
        stderr: "fishbone: \"nowhere/fish.svg\": no such file or folder\n",
      }
  })
}

const refused = CommandResult { exit_code: 2, stderr: "fishbone: --out would replace the notes\n" }

test "neither the notes nor an earlier picture are lost to a mistake" with scenarios {
  with_tool(() => {
    expect run_command("notes -o ./notes") == refused
    expect read_file("notes") == notes

    write_file("fish.svg", "earlier")
    expect run_command("-o fish.svg", input: "Late [Ana]").exit_code == 1
    expect read_file("fish.svg") == "earlier"
  })
}

test "--out is refused before a mistake in the notes is reported" with scenarios {
  with_tool(() => {
    write_file("notes.txt", "Late\nStaff\n  Hiring freeze [Ana]\n")
    expect run_command("--out notes.txt", input: "Late\nStaff\n  Hiring freeze [3 votes]\n")
      == refused
  })
}

test "the notes outlive a swap of their name and the picture's" with scenarios {
  with_tool(() => {
    expect run_command("notes --out fish.svg") == CommandResult {}
    expect run_command("fish.svg --out notes") == refused
    expect read_file("notes") == notes
  })
}

test "the notes outlive a pipe that drops their comments" with scenarios {
  with_tool(() => {
    written = "Late\r\n// May meeting\r\nStaff\r\n\tHiring freeze [Ana x2]\r\n"
    write_file("notes", written)
    expect run_command("--report --out notes", input: "Late\nStaff\n  Hiring freeze [Ana]\n")
      == refused
    expect read_file("notes") == written
  })
}

test "the notes outlive any run, however they're passed in" (meeting: Meeting) with scenarios {
  source = each("notes", "./notes", "-", "")
  out = each("notes", "./notes", "other", "new", "-")
  with_tool(() => {
    written = notes_of(meeting)
    write_file("notes", written)

    // Only its contents tell this file from the notes.
    write_file("other", "x".repeat(written.size))
    result = run_command("{source} --out {out}", input: written)
    expect read_file("notes") == written
    expect result.exit_code == if out.ends_with("notes") { 2 } else { 0 }
  })
}

table Encoding | mark: Str {
  utf8         | ""
  marked_utf8  | "\u{feff}"
  utf16_le     | "\u{feff}"
  utf16_be     | "\u{feff}"
}

fn Encoding.bytes_of(self, text: Str) -> List<u8> {
  marked = "{@mark}{text}"
  match self {
    :utf8 | :marked_utf8 => marked.into_bytes()
    :utf16_le => marked.to_utf16().flat_map(unit => copy unit.le_bytes()[..])
    :utf16_be => marked.to_utf16().flat_map(unit => copy unit.be_bytes()[..])
  }
}

table Indent | text: Str {
  space      | " "
  tab        | "\t"
  no_break   | "\u{a0}"
  wide       | "\u{3000}"
  hidden     | "\u{200f} \u{200b}"
}

table LineBreak | text: Str {
  lf            | "\n"
  crlf          | "\r\n"
  cr            | "\r"
  vertical_tab  | "\u{b}"
  form_feed     | "\u{c}"
  next_line     | "\u{85}"
  line          | "\u{2028}"
  paragraph     | "\u{2029}"
}

// The program would refuse most of these as its input, but a pipe can mend them on the way in.
data SavedNotes {
  cause: Phrase,
  indent: Indent,
  line_break: LineBreak,
  encoding: Encoding,
  rest: List<u8>,
}

fn SavedNotes.bytes(self) -> List<u8> {
  lines = ["Late", "// May", "Staff", "{@indent.text}{@cause.text}"].map(line => "{line}")
  @encoding.bytes_of(lines.join(@line_break.text)) + @rest
}

test "notes with a cause are never replaced, however they're saved and whatever is read" (
  saved: SavedNotes,
  meeting: Meeting,
) with scenarios {
  input = each(notes_of(meeting), picture_of(notes_of(meeting), 3, is_traced: false), "")
  with_tool(() => {
    write_file("saved", saved.bytes())
    write_file("input", input)
    for arguments in ["input", "-", "--report", "input --trace"] {
      expect run_command("{arguments} --out saved", input: input) == refused
      expect read_file_bytes("saved") == saved.bytes()
    }
  })
}

type Fragment = word | space | invisible | line_break

test "a file is refused exactly when it has an indented line that isn't blank" (
  fragments: List<Fragment>,
  line_break: LineBreak,
  encoding: Encoding,
) with scenarios {
  text = fragments.map(fragment => match fragment {
    :word => "Работа"
    :space => " "
    :invisible => "\u{200d}"
    :line_break => "{line_break.text}"
  })

  seen = fragments.filter(fragment => fragment != :invisible)
  is_spared = seen
    .split_where(fragment => fragment == :line_break)
    .any(line => line.first() == Fragment.space and line.has(:word))
  with_tool(() => {
    write_file("file", encoding.bytes_of(text.join("")))
    expect run_command("notes --out file") == if is_spared { refused } else { CommandResult {} }
    expect (read_file("file") == run_command("notes").stdout) == not is_spared
  })
}

test "a copy of what was read is refused, even with no indented line" with scenarios {
  with_tool(() => {
    write_file("headings", "Late\nStaff\n")
    expect run_command("--out headings", input: "Late\nStaff\n") == refused
    expect run_command("notes --out headings") == CommandResult {}
  })
}

test "any earlier picture or report is replaced" (meeting: Meeting) with scenarios {
  options = each("", "--trace", "--report")
  with_tool(() => {
    indented = " \u{200b} {notes_of(meeting)}"
    expect run_command("{options} --out earlier", input: indented) == CommandResult {}
    expect run_command("notes --out earlier") == CommandResult {}
    expect read_file("earlier") == run_command("notes").stdout
  })
}

const minutes = "Late\n\nFix first\n1. #2 Freeze [2 backers; drives People · Tools]\n\n"
  + "Best supported\n#2 Freeze [2 votes; a root]\n"

test "--report prints or saves text in place of the picture" with scenarios {
  with_tool(() => {
    expect run_command("notes --report --top 1") == CommandResult { stdout: minutes }
    expect run_command("--report --top 1 --out minutes", input: notes) == CommandResult {}
    expect read_file("minutes") == minutes
  })
}

test "--report has the picture's refusals and exit codes" with scenarios {
  (arguments, exit_code) = each(
    ("-o earlier", 1),
    ("notes --out notes", 2),
    ("missing", 2),
    ("notes --top -1", 2),
    ("notes -o nowhere/minutes", 3),
  )
  with_tool(() => {
    write_file("earlier", "kept")
    result = run_command("{arguments} --report", input: "Late [Ana]")
    expect result.exit_code == exit_code and result == run_command(arguments, input: "Late [Ana]")
    expect read_file("notes") == notes and read_file("earlier") == "kept"
  })
}

test "--trace draws the findings, unless --report is given too" with scenarios {
  with_tool(() => {
    for top in [0, 1] {
      expect run_command("notes --trace --top {top}")
        == CommandResult { stdout: picture_of(notes, top, is_traced: true) }
    }

    expect run_command("notes --trace --report --top 1") == CommandResult { stdout: minutes }
  })
}
