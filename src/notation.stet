// Reads one line of the notes: its indentation, list mark, number, words and voters.
import unicode
import ./matching
import ./mistakes { Mistake }
import ./voter_list

pub type Number = Int where 1 <= it <= 999_999

pub data NoteLine {
  indent: Text,
  text: Text,
  key: Text,
  voters: List<Text>,
  prefix: NumberPrefix?,  // Only a cause has a number, so its words depend on its depth.
}

// A start such as "#12" or "#12:", or with its sign apart, "#12 -".
data NumberPrefix { digits: Text, has_sign_apart: Bool }

// What a line says, once its depth is known.
pub data Wording { text: Text, key: Text, number: Number? = none }

// Returns none for a blank line or a comment.
pub fn parse_line(source: Str) -> NoteLine? {
  seen = matching.visible(source)
  (indent, _) = unicode.split_prefix_where(seen, c => c.is_space())
  content = unicode.trim(seen)
  if content.is_empty() { return none }
  if (indent + content).char_list().any(is_control) { fail Mistake.control_char }
  if content.starts_with("//") { return none }

  (before, bracketed) = content.cut('[')
  if before.contains("]") { fail Mistake.bad_brackets }

  // The words keep their own invisible characters, which join letters and emoji.
  words = unicode.words(source.cut('[').0).filter(word => not matching.visible(word).is_empty())
  has_mark = unicode.words(before).first() is some(first) and is_list_mark(first)
  text = words[Int(has_mark)..].join(" ")
  key = matching.key_of(text)
  if key.is_empty() { fail Mistake.no_text }

  voters = if bracketed is some(list) { voter_list.parse(list) } else { [] }

  // The brackets are included, since one can't stand in for the white space after a number.
  prefix = number_prefix(unicode.words(content)[Int(has_mark)..])
  NoteLine { indent, text, key, voters, prefix }
}

fn number_prefix(words: [Str]) -> NumberPrefix? {
  (digits, sign) = unicode.split_prefix_where(try words[0].strip_prefix("#"), c => c is '0'..='9')
  if digits == "" or (sign != "" and not is_number_sign(sign)) { return none }

  has_sign_apart = sign == "" and words.get(1) is some(next) and is_number_sign(next)
  NumberPrefix { digits, has_sign_apart }
}

fn is_number_sign(word: Str) -> Bool {
  word.char_list() is [':' | '.' | ')' | '-' | '\u{2010}'..='\u{2014}']
}

// Takes a cause's number off its words. The problem and a heading keep all of theirs.
pub fn NoteLine.wording_at(self, depth: Int) -> Wording {
  claim if succeeds and depth < 2 { result == Wording { text: @text, key: @key } }

  if depth < 2 { return Wording { text: @text, key: @key } }

  prefix = @prefix else return Wording { text: @text, key: @key }
  written = prefix.digits.to_int() else fail Mistake.bad_number
  number = Number.of(written) else fail Mistake.bad_number
  rest = @text.cut(' ').1 else fail Mistake.no_text
  text = if prefix.has_sign_apart { rest.cut(' ').1 else fail Mistake.no_text } else { rest }

  key = matching.key_of(text)
  if key.is_empty() { fail Mistake.no_text }

  Wording { text, key, number }
}

// A bullet, or a label such as "12)", "2.1.", "a)" or "iv.". A capital is left alone, since it's
// often an initial, as in "J. Smith".
fn is_list_mark(word: Str) -> Bool {
  if word is "-" | "*" | "+" | "•" | "◦" | "▪" | "‣" | "●" | "○" | "■" | "–" { return true }

  label = word.strip_suffix(".") else word.strip_suffix(")") else return false
  is_number = label.split('.').all(group => group != "" and group.bytes.all(c => c.is_digit()))
  is_letter = label.bytes is ['a'..='z']
  is_roman = label != "" and label.bytes.all(c => c is 'i' | 'v' | 'x')
  is_number or is_letter or is_roman
}

// This includes the line breaks other than LF, where an editor would show two lines and not one.
fn is_control(c: Char) -> Bool {
  c != '\t' and unicode.category(c) is :control | :line_separator | :paragraph_separator
}
