// The reasons why notes are refused, and what the user is told about each.

pub table Mistake | advice: Str {
  not_utf8        | "the text isn't UTF-8"
  control_char    | "the line has a control character, or a line break other than LF or CR LF"
  no_problem      | "expected the problem on the first line"
  no_text         | "expected some words"
  bad_indent      | "the indentation matches no line above it (check for a mix of tabs and spaces)"
  bad_brackets    | "square brackets hold the voters, once, at the end of the line, as in [Ana, Bo]"
  empty_voter     | "a voter's name is missing beside a comma"
  stray_and       | "a voter's name is missing beside \"and\" or \"&\""
  numeric_voter   | "list the voters by name, as in [Ana, Bo], so that each can be counted once"
  misplaced_votes | "votes go on causes, not on the problem or a heading"
  bad_number      | "a cause's number has to be from 1 to 999999"
  number_taken    | "this number is written on a different cause above"
  second_number   | "this cause has a different number written on it above"
}

pub data BadLine { line_number: Int, mistake: Mistake }
