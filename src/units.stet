// Units, such as "degrees west" or "lat N, lon W": angle words with only compass words beside them.

import ./clue { axis_of_label }
import ./compass { direction_of, is_south_or_west, may_say_south_or_west }
import ./marks { degree_words, spell_out_degrees }
import ./word_splitting { lower_words }

// No unit has any of these, which rules out most text before it's parted into words.
const other_letters = ascii_set("bcfjkmpqvxyzBCFJKMPQVXYZ")

// Whether a phrase is units of any direction, or of none.
pub fn is_unit(phrase: Str) -> Bool {
  unit_words(phrase) is some(words) and words.any(word => is_angle_word(word))
}

// Whether a phrase is units with a south or west.
pub fn is_southwest_unit(phrase: Str) -> Bool {
  may_say_south_or_west(phrase)
    and unit_words(phrase) is some(words)
    and words.any(word => is_angle_word(word))
    and words.any(word => is_south_or_west(word))
}

// Returns a phrase's words, if it has no number, and they're all angle words or compass words.
pub fn unit_words(phrase: Str) -> List<Text>? {
  if phrase.bytes.find_in(other_letters) is not none { return none }

  spelled = spell_out_degrees(phrase)
  if spelled.bytes.any(byte => byte.is_digit()) { return none }
  words = lower_words(spelled, :phrase).filter(word => word != "and")
  if words.all(word => is_angle_word(word) or direction_of(word) is not none) {
    words
  } else {
    none
  }
}

fn is_angle_word(word: Str) -> Bool { degree_words.has(word) or axis_of_label(word) is not none }
