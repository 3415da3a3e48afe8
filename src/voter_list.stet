// Reads the names in the brackets after a cause.
import unicode
import ./matching
import ./mistakes { Mistake }

// Reads what follows the opening bracket, and returns the key of each name.
pub fn parse(bracketed: Str) -> List<Text> {
  list = bracketed.strip_suffix("]") else fail Mistake.bad_brackets
  if list.contains("[") or list.contains("]") { fail Mistake.bad_brackets }
  if unicode.trim(list).is_empty() { return [] }

  var voters = List<Text>()
  for index, written in unicode.split_where(list, is_separator) {
    // This has all of the gaps that set off an "and" or a count. It goes into lower case first,
    // since that can bring out an apostrophe, as it does in "ŉ".
    spelling = matching.plain_spelling(unicode.name_key(written))
    if spelling.is_empty() { fail Mistake.empty_voter }

    // In "Ana, Bo, and Cy", the "and" adds nothing to the comma before it.
    words = unicode.words(spelling)
    has_extra_and = index > 0 and is_and(words[0])
    for name_words in words[Int(has_extra_and)..].split_where(is_and) {
      name = name_words.join(" ")
      voter = matching.without_final_stops(name)
      if voter.is_empty() { fail Mistake.stray_and }
      if is_tally(voter) { fail Mistake.numeric_voter }
      voters.push(matching.key_of_plain(voter))
    }
  }

  voters
}

// The commas and semicolons of Latin, Arabic and East Asian keyboards, in all of their forms.
fn is_separator(c: Char) -> Bool {
  match c {
    ',' | ';' | '،' | '؛' | '、' => true
    '\u{ff0c}' | '\u{ff1b}' | '\u{ff64}' => true  // Full-width and half-width.
    '\u{fe50}' | '\u{fe51}' | '\u{fe54}' => true  // Small.
    '\u{fe10}' | '\u{fe11}' | '\u{fe14}' => true  // Vertical.
    else => false
  }
}

// The word is already in lower case.
fn is_and(word: Str) -> Bool { word is "and" | "&" }

// A name has a letter before any digit, as "Desk 4" has, and "4 votes" and "||||" haven't. Nor does
// it end in a count, as "Ana x2" does.
fn is_tally(voter: Str) -> Bool {
  (lead, rest) = unicode.split_prefix_where(voter, c => not unicode.is_letter(c))
  last_word = voter.cut_last(' ').1 else voter
  (sign, digits) = unicode.split_suffix_where(last_word, matching.is_any_digit)
  ends_in_count = sign is "x" | "×" and digits != ""
  rest.is_empty() or lead.char_list().any(matching.is_any_digit) or ends_in_count
}
