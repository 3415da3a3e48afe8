// Reads one line of the notes: its indentation, list mark, number, words and voters.
import unicode
import ./matching { visible }
import ./mistakes { Mistake }
import ./voter_list

pub type Number = Int where 1 <= it <= 999_999

// Only a cause has a number, so what its words say isn't known until it has a place in the tree.
pub data NoteLine {
  indent: Text,
  words: List<Text>,      // Those between its list mark and its voters, as they're written.
  touches_bracket: Bool,  // No white space parts the last word from the voters' bracket.
  voters: List<Text>,     // The keys of their names.
}

// What a line says, as the problem, a heading or a cause.
pub data Wording { text: Text, key: Text, number: Number? }

// Returns none for a blank line or a comment.
pub fn parse_line(source: Str) -> NoteLine? {
  seen = visible(source)
  (indent, _) = unicode.split_prefix_where(seen, c => c.is_space())
  content = unicode.trim(seen)
  if content.is_empty() { return none }
  if (indent + content).char_list().any(is_control) { fail Mistake.control_char }
  if content.starts_with("//") { return none }

  (before, bracketed) = content.cut('[')
  if before.contains("]") { fail Mistake.bad_brackets }

  // The words keep their own invisible characters, which join letters and emoji.
  written = unicode.words(source.cut('[').0).filter(word => not visible(word).is_empty())
  has_mark = written.first() is some(first) and is_list_mark(visible(first))
  words = written[Int(has_mark)..].map(word => "{word}")
  if words.all(word => matching.is_wordless(word)) { fail Mistake.no_text }

  voters = if bracketed is some(list) { voter_list.parse(list) } else { [] }
  touches_bracket = bracketed is not none and unicode.trim(before) == before
  NoteLine { indent, words, touches_bracket, voters }
}

// The problem and a heading keep all of their words, even one that looks like a number.
pub fn NoteLine.as_title(self) -> Wording {
  claim result.text == @words.join(" ") and result.key == matching.key_of(result.text)
  claim result.number is none

  wording_of(@words, none)
}

// Takes any written number off the words.
pub fn NoteLine.as_cause(self) -> Wording {
  (digits, words) = @split_at_number() else return wording_of(@words, none)
  written = digits.to_int() else fail Mistake.bad_number
  number = Number.of(written) else fail Mistake.bad_number
  if words.all(word => matching.is_wordless(word)) { fail Mistake.no_text }

  wording_of(words, number)
}

fn wording_of(words: [Text], number: Number?) -> Wording {
  text = words.join(" ")
  Wording { text, key: matching.key_of(text), number }
}

// If the line starts as "#12", "#12:" or "#12 -" do, returns the digits and the words that follow.
fn NoteLine.split_at_number(self) -> (Text, [Text])? {
  first = try @spaced_word(0)
  (digits, sign) = unicode.split_prefix_where(try first.strip_prefix("#"), c => c is '0'..='9')
  if digits == "" or (sign != "" and not is_number_sign(sign)) { return none }

  if sign == "" and @spaced_word(1) is some(next) and is_number_sign(next) {
    (digits, @words[2..])
  } else {
    (digits, @words[1..])
  }
}

// Returns the word as it looks, if white space or the line's end follows it, and not a bracket.
fn NoteLine.spaced_word(self, at: Int) -> Text? {
  if @touches_bracket and at == @words.size - 1 { return none }

  visible(try @words.get(at))
}

fn is_number_sign(word: Str) -> Bool {
  word.char_list() is [c] and (c is ':' | '.' | ')' or matching.is_dash(c))
}

// A bullet, or a label such as "12)", "2.1.", "a)" or "iv.". A capital is left alone, since it's
// often an initial, as in "J. Smith".
fn is_list_mark(word: Str) -> Bool {
  if word is "-" | "*" | "+" | "•" | "◦" | "▪" | "‣" | "●" | "○" | "■" | "–" { return true }

  label = word.strip_suffix(".") else word.strip_suffix(")") else return false
  is_number = label.split('.').all(group => group != "" and group.bytes.all(c => c.is_digit()))
  is_letter = label.bytes is ['a'..='z']
  is_roman = label != "" and label.bytes.all(c => c is 'i' | 'v' | 'x')
  is_number or is_letter or is_roman
}

// This includes the line breaks other than LF, where an editor would show two lines and not one.
fn is_control(c: Char) -> Bool {
  c != '\t' and unicode.category(c) is :control | :line_separator | :paragraph_separator
}
