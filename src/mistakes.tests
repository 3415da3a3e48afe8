import ./reading { refusal }

test refusal {
  ""                       => (1, :no_problem)
  "\n// nothing\n"         => (1, :no_problem)
  [65, 10, 255]            => (2, :not_utf8)
  "Late\nA\u{1b}[0m"       => (2, :control_char)
  "Late\rA\r b"            => (1, :control_char)
  "Late\nA\n b\u{2028} c"  => (3, :control_char)
  "Late\nA\n// b\r c"      => (3, :control_char)
  "Late\nA\n\u{c}B"        => (3, :control_char)
  "Late\nA\n  [Ana]"       => (3, :no_text)
  "Late\nA\n - \u{200b}"   => (3, :no_text)
  "Late\nA\n  -"           => (3, :no_text)
  "Late\nStaff\n  1. Hiring freeze\n  2. [Ana]\n" => (4, :no_text)
  "Late\nA\n    b\n  c"    => (4, :bad_indent)
  "Late\nA\n\tb\n    c"    => (4, :bad_indent)
  "Late\n  A\nB"           => (3, :bad_indent)
  "Late\nA\n b [Ana"       => (3, :bad_brackets)
  "Late\nA\n b Ana]"       => (3, :bad_brackets)
  "Late\nA\n b [Ana] c"    => (3, :bad_brackets)
  "Late\nA\n b [Ana] [Bo]" => (3, :bad_brackets)
  "Late\nA\n b [Ana,,Bo]"  => (3, :empty_voter)
  "Late\nA\n b [5]"        => (3, :numeric_voter)
  "Late\nA\n b [5 votes]"  => (3, :numeric_voter)
  "Late\nA\n b [٥]"        => (3, :numeric_voter)
  "Late\nA\n b [|||||]"    => (3, :numeric_voter)
  "Late\nA\n b [x5]"       => (3, :numeric_voter)
  "Late\nStaff\n  Hiring freeze [Ana]\nSystems\n  Hiring freeze [Ana x2]\n" => (5, :numeric_voter)
  "Late [Ana]"             => (1, :misplaced_votes)
  "Late\nA [Ana]"          => (2, :misplaced_votes)
}

test "of a line's mistakes, those in its words come first, then its voters, place and number" {
  expect refusal("Late\nA\n  b\n . [5]") == (4, :no_text)
  expect refusal("Late\nA\n  b\n #0 [5]") == (4, :numeric_voter)
  expect refusal("Late\nA\n  b\n #0 [Ana]") == (4, :bad_indent)
  expect refusal("Late\nA\n  b\n  #0 [Ana]") == (4, :bad_number)
}
