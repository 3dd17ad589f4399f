// Remarks in round or square brackets.

// Returns what's in the brackets that open here, and their end. They have to close on the same
// line. They may hold others, but only one deep, so that no text is searched again and again.
pub fn read_brackets(text: Str, start: Int) -> (Str, Int)? {
  if text.get(start) is not some('(' | '[') { return none }

  var depth = 0
  for at in start..text.size {
    match text[at] {
      '(' | '[' => depth += 1
      ')' | ']' => depth -= 1
      '\r' | '\n' => break
      else => {}
    }

    if depth == 0 { return (text[start + 1..at], at + 1) }
    if depth > 2 { break }
  }

  none
}
