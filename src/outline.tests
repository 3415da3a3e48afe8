import ./reading { refusal, shape }
import ./samples { notes_from, short_meeting }

test shape {
  "Late"                                      => "Late"
  "Late\nA\n  b\n    c\n  d\nE"               => "Late(A(b(c) d) E)"
  "Late\n  A\n     b\n  E\n   f\n"            => "Late(A(b) E(f))"
  "\u{feff}Late\r\n\r\nA\r\n\tb\r\n\t\tc\r\n" => "Late(A(b(c)))"
  "// 7 May\nLate\n- A\n// aside\n  * b \t c" => "Late(A(b c))"
  "Late\nA\n  -5 staff\n  # of desks"         => "Late(A(-5 staff # of desks))"
  "Late\nA\n b\n  c\nE\n b\na\n B\n  d\n f"   => "Late(A(b(c d) f) E(b))"
}

test "an entry knows its depth, its heading and its voters" {
  entries = parse("Late\nA\n b []\nC\n d\n  E  f [Ana,  bo  Li ]\n  e F [ANA]")
  expect entries.map(entry => entry.depth) == [0, 1, 2, 1, 2, 3]
  expect entries.map(entry => entry.heading) == [0, 1, 1, 3, 3, 3]
  expect entries[2].voters.is_empty()
  expect entries[5].key == "e f" and entries[5].voters == ["ana", "bo li", "ana"]
}

test "a repeated line adds to the same bone, whichever has the number" {
  (first, second) = each(("#7 ", ""), ("", "#7 "), ("#7 ", "#07 "))
  expect parse("Late\nA\n {first}b [Ana]\n {second}B. [Bo]") == parse("Late\nA\n #7 b [Ana, Bo]")
}

test "one number can't be on two causes, nor two numbers on one" {
  expect refusal("Late\nA\n #5 b\n #5 c") == (4, :number_taken)
  expect refusal("Late\nA\n #5 b\n  #05 c") == (4, :number_taken)
  expect refusal("Late\nA\n #5 b\n #6 b") == (4, :second_number)
  expect refusal("Late\nA\n #5 b\n b\nC\n #6 B.") == (6, :second_number)
}

data NumberedLine { move: samples.Move, phrase: samples.Phrase, number: FewNumbers? }

type FewNumbers = Int where 1 <= it <= 4

test "notes are refused at the first line whose number disagrees with an earlier one" (
  lines: List<NumberedLine>,
) {
  remarks = lines.map(line => samples.Remark { move: line.move, phrase: line.phrase, voters: [] })
  var mentions = short_meeting(remarks), written = List<(Text, Int)>(), first_clash: Int? = none
  for at, edit mention in mentions {
    number = lines[at].number else continue
    mention.text = "#{number} {mention.text}"
    if mention.path.size < 2 { continue }

    topic = mention.path[mention.path.size - 1]
    clashes = written.any(earlier => (earlier.0 == topic) != (earlier.1 == number))
    if clashes and first_clash is none { first_clash = at + 2 }
    written.push((topic, number))
  }

  expect refusal(notes_from(mentions)).map(refused => refused.0) == first_clash
}
