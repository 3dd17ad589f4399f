// What ends a line: LF, CR, CR LF, or the CR CR LF that some CSV writers make.

const line_break_bytes = ascii_set("\r\n")

// Returns the end of the line break at this offset, or the offset itself if there's none.
pub fn skip_line_break(text: Str, at: Int) -> Int {
  require 0 <= at <= text.size

  match text.bytes[at..] {
    ['\r', '\r', '\n', ..] => at + 3
    ['\r', '\n', ..] => at + 2
    ['\r' | '\n', ..] => at + 1
    else => at
  }
}

// Returns where the next line break starts.
pub fn find_line_break(text: Str, at: Int) -> Int? {
  at + try text.bytes[at..].find_in(line_break_bytes)
}

pub fn has_line_break(text: Str) -> Bool { find_line_break(text, 0) is not none }

pub fn count_line_breaks(text: Str) -> Int {
  var count = 0, at = 0
  while find_line_break(text, at) is some(start) {
    count += 1
    at = skip_line_break(text, start)
  }

  count
}
