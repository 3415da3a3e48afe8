// The command, and the only module that reads or writes anything.
import cli
import io
import system
import ./outline
import ./picture
import ./ranking { Top }
import ./report
import ./saving

// Draws a meeting's notes as a fishbone diagram, in SVG.
//
// The first line of NOTES is the problem. Headings follow, with each cause indented under what it
// explains, and its voters in brackets, as in "Hiring freeze [Ana, Bo]".
data Options {
  notes: cli.FileOrDash?,  // read standard input if it's left out
  out: cli.FileOrDash?,  // save the picture or the report here instead of printing it
  top: Top = 3,  // highlight the N causes with the most votes, and any that tie with them
  report: Bool,  // list the roots, and the N to fix first, as text in place of the picture
  trace: Bool,  // star the N roots to fix first, and mark those that drive several headings
}

Options is cli.Cli { notes as "NOTES", out as "-o --out FILE", top as "--top N" }

fn report_error(exit_code: u8, message: Str) -> u8 {
  io.report(exit_code, "fishbone: {system.unquoted_line(message)}")
}

// Notes may come through a pipe, which doesn't say what file it read and may alter them, so this
// goes by what the file holds.
fn would_replace_notes(out: Path?, notes: [u8]) -> Bool {
  path = out else return false
  stat = io.stat(path) else return false
  if stat.kind is not :file or stat.size == 0 { return false }

  contents = io.read(path)
  contents == notes or saving.has_indented_line(contents)
}

fn main() -> u8 {
  // Nothing is written until the notes are known to be sound, and to be safe from it.
  claim before io.save_or_print(out, _) {
    any outline.parse(notes) returned _ { would_replace_notes(out, notes) returned false }
  }

  options = cli.read<Options>("fishbone") catch e { return cli.report(e) }
  input = io.reader_or_stdin(options.notes?.path()).read_all() catch e {
    return report_error(2, "{e}")
  }

  is_clash = would_replace_notes(options.out?.path(), input) catch e {
    return report_error(3, "{e}")
  }

  if is_clash { return report_error(2, "--out would replace the notes") }

  entries = outline.parse(input) catch bad {
    return report_error(1, "line {bad.line_number}: {bad.mistake.advice}")
  }

  output = if options.report {
    report.write(entries, options.top)
  } else {
    picture.draw(entries, options.top, options.trace)
  }

  io.save_or_print(options.out?.path(), add => add(output)) catch e {
    return report_error(3, "{e}")
  }

  0
}
