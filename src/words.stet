// Finds where words and links end, so that the numbers inside them are left alone.

import ./chars { char_at, is_dash, is_digit_at, is_letter, is_space, is_word_char, match_any }

pub const ascii_letters = ascii_set_where(c => c is 'a'..='z' | 'A'..='Z')
pub const em_dash = '\u{2014}'

const link_prefixes: List<Text> = ["www.", "geo:"]

// Whether the word that reaches this offset goes on, as in "it's", "N/A", "v1.2" or "2024-05-01".
// A comma always ends it, since a row's position may come next.
pub fn continues_word(text: Str, at: Int) -> Bool {
  c = char_at(text, at) else return false
  if is_word_char(c) { return true }
  if ends_link(c) or c is ',' | '\u{ff0c}' | ';' | '(' | '[' { return false }

  next = at + c.utf8_size()
  is_hyphen = is_dash(c) and c != em_dash
  if is_digit_at(text, next) {
    return is_digit_at(text, at - 1) or is_hyphen or c is '.' | '+'
  }

  is_letter(char_at(text, next)) and (is_hyphen or c is '.' | '/' | '&' | '\'' | '\u{2019}')
}

// Returns the end of the word that starts here, or of the whole link if the word begins one.
pub fn skip_word(text: Str, start: Int) -> Int {
  require 0 <= start < text.size and text.is_boundary(start)

  var end = after_char(text, start)
  while continues_word(text, end) { end = after_char(text, end) }
  if not begins_link(text, start, end) { return end }

  while char_at(text, end) is some(c) and not ends_link(c) { end += c.utf8_size() }
  end
}

fn after_char(text: Str, at: Int) -> Int {
  at + (char_at(text, at) else panic("there's a character here")).utf8_size()
}

fn begins_link(text: Str, start: Int, end: Int) -> Bool {
  if text[end..].starts_with("://") { return true }
  if match_any(text, start, link_prefixes) is some(at)
      and not is_space(char_at(text, at) else ' ') {
    return true
  }

  // A link with no scheme has a host, and then a path or a query.
  (host, path) = text[start..end].cut('/')
  (_, domain) = host.cut_last('.')
  domain is some(name)
    and is_letter(char_at(name, 0))
    and (path is not none or text.get(end) is some('/' | '?'))
}

fn ends_link(c: Char) -> Bool { is_space(c) or c is '\n' | '\r' }
