// Finds the arrays that follow a key in double quotes and a colon, as in `"coordinates": [1.5, 2]`.
//
// It's a pass of its own, since to the reader of pairs a quote may be a seconds mark, and a link
// may run on over a key.

import ./chars { char_before, is_word_char, skip_spaces, skip_spaces_back }

pub data JsonArray { start: Int, end: Int }

data Opening { start: Int, has_key: Bool }

const quotes_and_brackets = ascii_set("\"[]")

// Returns them in order, leaving out those that never close and those that are inside another.
pub fn find_json_arrays(text: Str) -> List<JsonArray> {
  var arrays = List<JsonArray>(), open = List<Opening>(), at = 0
  while text.bytes[at..].find_in(quotes_and_brackets) is some(distance) {
    start = at + distance
    at = start + 1
    match text[start] {
      '[' => {
        has_key = follows_key(text, start)
        if has_key or not open.is_empty() { open.push(Opening { start, has_key }) }
      }
      ']' => if open.pop() is some(opening) and opening.has_key {
        while arrays.last() is some(inner) and inner.start > opening.start { _ = arrays.pop() }
        arrays.push(JsonArray { start: opening.start, end: at })
      }
      else => at = string_end(text, start) else at
    }
  }

  arrays
}

fn follows_key(text: Str, at: Int) -> Bool {
  colon = skip_blanks_back(text, at) - 1
  if text.get(colon) != ':' { return false }
  quote = skip_blanks_back(text, colon) - 1
  if text.get(quote) != '"' { return false }
  opening = text.bytes[..quote].find_last_where(byte => byte is '"' | '\r' | '\n') else return false
  text[opening] == '"'
}

// Returns the end of the string that opens here. Prose has stray quotes, so a string has to start
// apart from any word, close on its line, and be followed by what can follow one in JSON.
fn string_end(text: Str, quote: Int) -> Int? {
  before = char_before(text, quote)
  if before == '\\' or is_word_char(before) { return none }

  var at = quote + 1
  loop {
    match try text.get(at) {
      '"' => break
      '\r' | '\n' => return none
      '\\' if text.get(at + 1) is some('"' | '\\') => at += 2
      else => at += 1
    }
  }

  next = text.get(skip_blanks(text, at + 1))
  if next is none | some(',' | ':' | ']' | '}') { at + 1 } else { none }
}

fn skip_blanks_back(text: Str, from: Int) -> Int {
  var at = skip_spaces_back(text, from)
  while text.get(at - 1) is some('\r' | '\n') { at = skip_spaces_back(text, at - 1) }
  at
}

fn skip_blanks(text: Str, from: Int) -> Int {
  var at = skip_spaces(text, from)
  while text.get(at) is some('\r' | '\n') { at = skip_spaces(text, at + 1) }
  at
}

// Whether an offset is in one of these arrays, which are in order.
pub fn is_inside(arrays: [JsonArray], at: Int) -> Bool {
  arrays.get(arrays.partition_point(array => array.end <= at)) is some(array) and array.start <= at
}
