// Minus signs that aren't read as part of their number, and would be lost if it were rewritten.

import ./chars { char_before, is_dash, skip_spaces_back }

// Lookalikes come first, then escapes, and then UTF-8 that was read as Windows-1252 or as Latin-1.
const stand_ins: List<Text> = [
  "\u{ad}",
  "\u{2d7}",
  "\u{2015}",
  "\u{207b}",
  "\u{fe63}",
  "\u{ff0d}",
  "\u{fffd}",
  "&minus;",
  "&ndash;",
  "&mdash;",
  "&#45;",
  "&#8211;",
  "&#8212;",
  "&#8722;",
  "&#x2212;",
  "âˆ’",
  "â€“",
  "â€”",
  "â\u{88}\u{92}",
  "â\u{80}\u{93}",
]

// Whether what comes before this offset may be a minus sign that's mangled or has come loose. With
// a space that shows after it, any other dash is a bullet or punctuation.
pub fn may_follow_minus(text: Str, at: Int) -> Bool {
  end = skip_spaces_back(text, at)
  last = char_before(text, end) else return false
  if last == '\u{2212}' { return true }
  if not text[end..at].chars.all(c => is_invisible(c)) { return false }
  if is_dash(last) { return end < at }

  // Most rows come after a line break or a comma, so they needn't be compared with each stand-in.
  (last == ';' or Int(last) >= 128) and stand_ins.any(sign => text[..end].ends_with(sign))
}

fn is_invisible(c: Char) -> Bool { c is '\u{200b}'..='\u{200f}' | '\u{feff}' }
