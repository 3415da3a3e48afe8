// Decides when two wordings name the same heading, cause or voter.
import unicode

// Two wordings name the same thing exactly when their keys are equal.
pub fn key_of(text: Str) -> Text { key_of_plain(plain_spelling(text)) }

// Takes what `plain_spelling` returned, or some of its words.
pub fn key_of_plain(plain: Str) -> Text { unicode.name_key(without_spare_gaps(plain)) }

// Says whether it has nothing but full stops, gaps and invisible characters, so its key is empty.
pub fn is_wordless(text: Str) -> Bool {
  text.chars.all(c => c == '.' or c.is_space() or unicode.is_default_ignorable(c))
}

// Unlike a key, this keeps its case, and a gap after every word but the last.
pub fn plain_spelling(text: Str) -> Text {
  var plain = ""
  for c in visible(text).chars { plain.push_char(plain_form(c)) }
  without_final_stops(unicode.words(plain).join(" "))
}

// A gap counts only between letters or numerals. An accent goes with the character that it's on.
fn without_spare_gaps(text: Str) -> Text {
  var closed = "", follows_letter = false
  for word in unicode.words(text) {
    for at, c in word.char_list() {
      if at == 0 and follows_letter and is_letter_or_numeral(c) { closed.push(' ') }
      if not is_accent_or_vowel_sign(c) { follows_letter = is_letter_or_numeral(c) }
      closed.push_char(c)
    }
  }

  closed
}

// Unlike `unicode.is_digit`, this counts numerals such as "½" and "Ⅳ".
fn is_letter_or_numeral(c: Char) -> Bool {
  unicode.is_letter(c) or is_any_digit(c) or unicode.category(c) is :letter_number
}

pub fn is_any_digit(c: Char) -> Bool { unicode.category(c) is :decimal_number | :other_number }

fn is_accent_or_vowel_sign(c: Char) -> Bool {
  unicode.category(c) is :nonspacing_mark | :spacing_mark | :enclosing_mark
}

// Keyboards and word processors differ in their apostrophes, quotes and dashes, which would
// otherwise split one cause into two that look the same.
fn plain_form(c: Char) -> Char {
  match c {
    '’' | '‘' | '‛' | 'ʼ' | 'ʻ' | '´' | '`' | '′' | '＇' => '\''
    '“' | '”' | '„' => '"'
    else => if is_dash(c) { '-' } else { c }
  }
}

// Hyphens count too.
pub fn is_dash(c: Char) -> Bool { c is '-' | '\u{2010}'..='\u{2014}' }

pub fn without_final_stops(text: Str) -> Str {
  unicode.split_suffix_where(text, c => c == '.' or c.is_space()).0
}

// Pasted text brings invisible characters, and notes have to mean what they seem to.
pub fn visible(text: Str) -> Text {
  var seen = ""
  for c in text.chars {
    if not unicode.is_default_ignorable(c) { seen.push_char(c) }
  }

  seen
}
