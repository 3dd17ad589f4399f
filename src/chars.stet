// Looks at the characters around a byte offset.

import unicode

pub fn char_at(text: Str, at: Int) -> Char? { (try text.bytes.decode_char(at)).0 }

pub fn char_before(text: Str, at: Int) -> Char? {
  var before = text[..at]
  before.next_back()
}

pub fn is_digit_at(text: Str, at: Int) -> Bool { text.get(at) is some('0'..='9') }

pub fn starts_decimals(text: Str, at: Int) -> Bool {
  text.get(at) == '.' and is_digit_at(text, at + 1)
}

// Scripts without case don't count, since several of them put no space between a word and a number.
pub fn is_letter(c: Char?) -> Bool {
  letter = c else return false
  if Int(letter) < 128 { return letter is 'a'..='z' | 'A'..='Z' }
  unicode.is_upper(letter) or unicode.is_lower(letter)
}

pub fn is_word_char(c: Char?) -> Bool { is_letter(c) or c is some('0'..='9' | '_') }

// Includes the narrow and invisible characters that come along when a web page is copied.
pub fn is_space(c: Char) -> Bool {
  c is ' ' | '\t' | '\u{a0}' | '\u{2000}'..='\u{200f}' | '\u{202f}' | '\u{3000}' | '\u{feff}'
}

// Hyphens, dashes and the minus sign, which editors swap for one another.
pub fn is_dash(c: Char?) -> Bool { c is some('-' | '\u{2010}'..='\u{2014}' | '\u{2212}') }

pub fn skip_spaces(text: Str, from: Int) -> Int {
  var rest = text[from..]
  while rest.next_char() is some(c) {
    if not is_space(c) { return text.size - rest.size - c.utf8_size() }
  }

  text.size
}

pub fn skip_spaces_back(text: Str, from: Int) -> Int {
  var rest = text[..from]
  while rest.next_back() is some(c) {
    if not is_space(c) { return rest.size + c.utf8_size() }
  }

  0
}

pub fn trim_spaces(text: Str) -> Str {
  rest = text[skip_spaces(text, 0)..]
  rest[..skip_spaces_back(rest, rest.size)]
}

// Returns the end of the first spelling that's at this offset, in either case. One that ends in a
// letter has to end its word too.
pub fn match_any(text: Str, at: Int, spellings: [Text]) -> Int? {
  initial = (try text.get(at)).lower_ascii()
  for spelling in spellings {
    if spelling[0].lower_ascii() != initial { continue }
    end = at + spelling.size
    found = text.bytes.slice(at, end) else continue
    if not found.equals_no_case_ascii(spelling) { continue }
    if not (spelling[spelling.size - 1].is_letter() and is_letter(char_at(text, end))) {
      return end
    }
  }

  none
}
