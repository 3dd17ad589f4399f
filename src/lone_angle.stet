// Reads a text that should be just one angle, as a table's cell is.

import ./attach { attach_clues }
import ./chars { is_digit_at }
import ./half { Half }
import ./spaced { join_spaced_fields }
import ./tokens { read_run }
import ./word_splitting { lower_words }

// Returns none unless all of the text is one figure, with any letter and label that it has.
pub fn read_lone_half(text: Str) -> Half? {
  var at = 0
  run = join_spaced_fields(read_run(text, edit at), follows_label: true)
  [:half(half)] = attach_clues(run) else return none
  if half.is_unclear() or half.end_with_label() < text.size { none } else { half }
}

const around_number = ascii_set_where(c => c is 'a'..='z' | 'A'..='Z' | ' ' | '.' | '+' | '-')

// Whether a text was meant as one angle, even if it can't be read, as "122.41.94W" can't.
pub fn is_meant_as_angle(text: Str) -> Bool {
  if read_lone_half(text) is not none { return true }

  number = text.trim_chars(around_number)
  is_digit_at(number, 0)
    and number.chars.all(c => c is '0'..='9' | '.' | ',' | ':' | ' ' | '°' | '\'' | '"')
    and lower_words(text, :name).size <= 1
}
