// A direction or a label on just one number of a pair, which may be about something else.

import ./chars { char_at, char_before, is_letter, skip_spaces, skip_spaces_back }
import ./clue { Clue, axis_of_label, read_clue }
import ./heading { read_heading }
import ./lines { has_line_break }
import ./margin { Margin }
import ./reading { Pair }
import ./words { ascii_letters }

pub type DirectionDoubt =
  | about_order  // 40.7128, 74.0060 West Perth, where nothing else gives the order
  | about_side   // lat -31.9523, lon 115.8613 West Perth

// Returns none unless just one half has a compass letter or word, and it may be part of the
// sentence.
pub fn doubt_lone_direction(pair: Pair, text: Str) -> DirectionDoubt? {
  if (pair.first.compass is none) == (pair.second.compass is none) { return none }
  half = if pair.first.compass is none { pair.second } else { pair.first }
  other = if pair.first.compass is none { pair.first } else { pair.second }
  compass = half.compass else panic("one of them has it")
  is_prefix = compass.start < half.figure.start
  is_small = compass.spelling == :small_letter

  // With no labels, it takes more to be trusted. A word beside the pair may also be the other
  // half's direction in another language, as in "40°25' N, 3°42' oeste", unless that has a sign.
  if pair.first.label is none and pair.second.label is none {
    if is_small or half.figure.form == :whole { return :about_order }
    is_anchored = half.touches_compass() and other.figure.sign != :absent
    if not is_anchored and has_word_beside(pair, text, is_prefix) { return :about_order }
  }

  // Labels settle the order, but don't make it the number's own. It's that if it's a letter that
  // touches the number, or a label stands between it and the sentence, as in "lat 33.8 S lon 151".
  if half.touches_compass() and compass.spelling != :everyday_word { return none }
  is_enclosed = [pair.first.label, pair.second.label].any(label => {
    label is some(clue) and (clue.start < compass.start) == is_prefix
  })

  if is_enclosed { return none }
  is_at_end = compass.start == pair.first.start() or compass.end == pair.second.end()
  if is_small or (is_at_end and has_word_beside(pair, text, is_prefix)) {
    :about_side
  } else {
    none
  }
}

// Such a word may go with the direction, as in "74.006 W entrance".
fn has_word_beside(pair: Pair, text: Str, is_before: Bool) -> Bool {
  is_letter(
    if is_before {
      char_before(text, skip_spaces_back(text, pair.first.start()))
    } else {
      char_at(text, skip_spaces(text, pair.second.end()))
    }
  )
}

// Whether only one half has any clue, and its label is anything but a term in front of the pair.
pub fn rests_on_weak_label(pair: Pair) -> Bool {
  if pair.first.has_clue() == pair.second.has_clue() { return false }
  label = pair.first.label else return pair.second.label is not none
  label.spelling != :term or label.start >= pair.first.start()
}

// Whether only the first half has a label, and it may end a heading or a sentence. `margin_start`
// is the end of the find before this pair.
pub fn has_doubtful_label(pair: Pair, text: Str, unwrapped: Str, margin_start: Int) -> Bool {
  label = pair.first.label else return false
  if pair.second.label is not none { return false }

  // That find may end with a label.
  last_digit = text.bytes[..margin_start].find_last_where(byte => byte.is_digit()) else 0
  may_end_sentence(text, label) or may_end_heading(text, unwrapped, label, last_digit)
}

// The full stop of "Lat." only shortens it.
fn may_end_sentence(text: Str, label: Clue) -> Bool {
  end = text.bytes.skip(label.start, ascii_letters)
  text.get(end) == '.' and text[label.start..end].lower_ascii() is "latitude" | "longitude"
}

// Whether the other axis's label leads up to this one, as in "Latitude &amp; Longitude".
fn may_end_heading(text: Str, unwrapped: Str, label: Clue, from: Int) -> Bool {
  var rest = Margin { rest: unwrapped[from..label.start], placement: :after }, has_other = false
  while not rest.rest.is_empty() {
    if has_line_break(rest.next_gap()) { has_other = false }

    start = label.start - rest.rest.size
    word = rest.next_word()
    if is_number(word) { has_other = false }
    axis = axis_of_label(word.lower_ascii()) else continue
    if read_heading(unwrapped, start) is some(wrapped) and wrapped.end > label.start { return true }

    if end_of_known_heading(text, start) is some(end) and end <= label.start {
      rest.rest = unwrapped[end..label.start]
    } else if axis != label.axis {
      has_other = true
    }
  }

  has_other
}

// As 12 and N40 are, but not WGS84.
fn is_number(word: Str) -> Bool { word.bytes.first_items(2).any(byte => byte.is_digit()) }

// A heading uses up its labels, unless it may be prose, as in "it was long, latitude and ...".
fn end_of_known_heading(text: Str, start: Int) -> Int? {
  if read_clue(text, start)?.spelling == :everyday_word { return none }
  read_heading(text, start)?.end
}
