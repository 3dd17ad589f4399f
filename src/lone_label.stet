// Whether the one label of a pair may be about something other than its first number.

import ./clue { Clue, axis_of_label, read_clue }
import ./heading { read_heading }
import ./lines { has_line_break }
import ./margin { Margin }
import ./reading { Pair }
import ./words { ascii_letters }

// `margin_start` is the end of the find before this pair.
pub fn has_doubtful_label(pair: Pair, text: Str, unwrapped: Str, margin_start: Int) -> Bool {
  label = pair.first.label else return false
  if pair.second.label is not none { return false }

  // That find may end with a label.
  last_digit = text.bytes[..margin_start].find_last_where(byte => byte.is_digit()) else 0
  may_end_sentence(text, label) or may_end_heading(text, unwrapped, label, last_digit)
}

// The full stop of "Lat." only shortens it.
fn may_end_sentence(text: Str, label: Clue) -> Bool {
  end = text.bytes.skip(label.start, ascii_letters)
  text.get(end) == '.' and text[label.start..end].lower_ascii() is "latitude" | "longitude"
}

// Whether the other axis's label leads up to this one, as in "Latitude &amp; Longitude".
fn may_end_heading(text: Str, unwrapped: Str, label: Clue, from: Int) -> Bool {
  var rest = Margin { rest: unwrapped[from..label.start], placement: :after }, has_other = false
  while not rest.rest.is_empty() {
    if has_line_break(rest.next_gap()) { has_other = false }

    start = label.start - rest.rest.size
    word = rest.next_word()
    if is_number(word) { has_other = false }
    axis = axis_of_label(word.lower_ascii()) else continue
    if read_heading(unwrapped, start) is some(wrapped) and wrapped.end > label.start { return true }

    if end_of_known_heading(text, start) is some(end) and end <= label.start {
      rest.rest = unwrapped[end..label.start]
    } else if axis != label.axis {
      has_other = true
    }
  }

  has_other
}

// As 12 and N40 are, but not WGS84.
fn is_number(word: Str) -> Bool { word.bytes.first_items(2).any(byte => byte.is_digit()) }

// A heading uses up its labels, unless it may be prose, as in "it was long, latitude and ...".
fn end_of_known_heading(text: Str, start: Int) -> Int? {
  if read_clue(text, start)?.spelling == :everyday_word { return none }
  read_heading(text, start)?.end
}
