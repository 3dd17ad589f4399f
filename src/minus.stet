// Minus signs that aren't read as part of their number, and would be lost if it were rewritten.

import html
import unicode
import ./chars { char_before, is_space }

// Whether what comes before this offset may be a minus sign that's mangled or has come loose. With
// a space that shows after it, any other dash is a bullet or punctuation.
pub fn may_follow_minus(text: Str, at: Int) -> Bool {
  var end = at, has_space = false
  while meant_before(text, end) is some((c, start)) {
    if c == '\u{2212}' or (could_be_minus(c) and not has_space) { return true }
    if not unicode.is_default_ignorable(c) {
      if not is_space(c) { break }
      has_space = true
    }

    end = start
  }

  false
}

fn could_be_minus(c: Char) -> Bool {
  unicode.category(c) == :dash_punctuation
    // Lookalikes.
    or c is '\u{ad}' | '\u{2d7}' | '\u{2043}' | '\u{207b}' | '\u{208b}' | '\u{2500}' | '\u{2796}'
    // What's left of a character that an encoding doesn't have.
    or c is '?' | '\u{fffd}'
}

// The character that ends at this offset, as it was before any mangling, and where it starts.
fn meant_before(text: Str, end: Int) -> (Char, Int)? {
  last = try char_before(text, end)
  unmangled = if last == ';' { entity_at_end(text[..end]) } else { misread_at_end(text[..end]) }
  unmangled else (last, end - last.utf8_size())
}

// This is longer than any spelling of a dash or a space, and keeps a long line from being searched.
const max_entity_size = 40

// An entity may have been escaped again, as in "&amp;minus;".
fn entity_at_end(text: Str) -> (Char, Int)? {
  tail = text.last_bytes(max_entity_size)
  entity = tail[try tail.find_last('&')..]
  [c] = html.unescape(html.unescape(entity)).char_list() else return none
  (c, text.size - entity.size)
}

// UTF-8 that was read as Windows-1252 or as Latin-1, so that each byte became a character.
fn misread_at_end(text: Str) -> (Char, Int)? {
  var rest = text, bytes = List<u8>()
  for _ in 0..4 {
    bytes.insert(0, try misread_byte(try rest.next_back()))
    if bytes.utf8() is some(meant) { return (try meant.chars.first(), rest.size) }
  }

  none
}

// What Windows-1252 makes of the bytes from 0x80 to 0x9f.
const windows_characters: List<Char> =
  "€\u{81}‚ƒ„…†‡ˆ‰Š‹Œ\u{8d}Ž\u{8f}\u{90}‘’“”•–—˜™š›œ\u{9d}žŸ".char_list()

fn misread_byte(c: Char) -> u8? {
  if Int(c) < 0x80 { return none }
  u8.of(Int(c)) else u8(0x80 + try windows_characters.find(c))
}
