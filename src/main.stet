// The command, and the only module that reads or writes anything.
import cli
import io
import system
import ./outline
import ./picture
import ./ranking { Top }

// Reads a meeting's notes, and prints their fishbone diagram as SVG.
data Options {
  notes: cli.FileOrDash?,
  top: Top = 3,  // highlight the N causes with the most votes, and any that tie with them
}

Options is cli.Cli { notes as "NOTES", top as "--top N" }

fn report_error(exit_code: u8, message: Str) -> u8 {
  io.report(exit_code, "fishbone: {system.unquoted_line(message)}")
}

fn main() -> u8 {
  options = cli.read<Options>("fishbone") catch e { return cli.report(e) }
  input = io.reader_or_stdin(options.notes?.path()).read_all() catch e {
    return report_error(2, "{e}")
  }

  entries = outline.parse(input) catch bad {
    return report_error(1, "line {bad.number}: {bad.mistake.advice}")
  }

  svg = picture.draw(entries, options.top)
  io.with_stdout(add => add(svg)) catch e { return report_error(3, "{e}") }

  0
}
