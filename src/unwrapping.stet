// A text as it may have been before its lines were wrapped.

import ./chars { skip_spaces }
import ./lines { find_line_break, skip_line_break }

// A mail's quoted lines start with these.
const indent = ascii_set(" >")

// Puts spaces in the place of each line break and its indent, so that every offset stays the same.
// A break is only left before a blank line.
pub fn unwrap_lines(text: Str) -> Text {
  var unwrapped = "", at = 0
  while find_line_break(text, at) is some(start) {
    end = skip_line_break(text, start)
    unwrapped.add(text[at..start])
    at = text.bytes.skip(end, indent)
    if text.get(skip_spaces(text, end)) is some('\r' | '\n') {
      unwrapped.add(text[start..at])
    } else {
      for _ in start..at { unwrapped.push(' ') }
    }
  }

  unwrapped.add(text[at..])
  unwrapped
}
