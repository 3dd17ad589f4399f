// Phrases in round or square brackets, and the directions that they name.

import ./chars { is_digit_at }
import ./compass { direction_of }
import ./units { is_southwest_unit }
import ./word_splitting { lower_words, opens_plural }

// Returns what's in the brackets that open here, and their end. They have to close on the same
// line. They may hold others, but only one deep, so that no text is searched again and again.
pub fn read_brackets(text: Str, start: Int) -> (Str, Int)? {
  if text.get(start) is not some('(' | '[') { return none }

  var depth = 0
  for at in start..text.size {
    match text[at] {
      '(' | '[' => depth += 1
      ')' | ']' => depth -= 1
      '\r' | '\n' => break
      else => {}
    }

    if depth == 0 { return (text[start + 1..at], at + 1) }
    if depth > 2 { break }
  }

  none
}

// Returns the end of the brackets that open here, if they hold only compass words or letters.
pub fn read_compass_brackets(text: Str, start: Int) -> Int? {
  (inside, end) = try read_brackets(text, start)
  if opens_plural(text, start) or inside.bytes.any(byte => byte.is_digit()) { return none }

  words = lower_words(inside, :phrase).filter(word => word != "and")
  if words.is_empty() or words.any(word => direction_of(word) is none) { none } else { end }
}

// Whether brackets open or close here that hold only units with a south or west.
pub fn bounds_southwest_units(text: Str, at: Int) -> Bool {
  is_closing = text.get(at) is some(')' | ']')

  // Arrays of numbers have many brackets, and needn't be searched.
  if is_digit_at(text, if is_closing { at - 1 } else { at + 1 }) { return false }
  start = if is_closing { find_opening(text, at) else return false } else { at }
  read_brackets(text, start) is some((inside, _)) and is_southwest_unit(inside)
}

// It looks no further than read_brackets would.
fn find_opening(text: Str, closing: Int) -> Int? {
  var depth = 0
  for at in reverse 0..=closing {
    match text[at] {
      ')' | ']' => depth += 1
      '(' | '[' => depth -= 1
      '\r' | '\n' => break
      else => {}
    }

    if depth == 0 { return at }
    if depth > 2 { break }
  }

  none
}
