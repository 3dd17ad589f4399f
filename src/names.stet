// What a column's name says, whether it's in a table's header or on a line of ordinary text.

import unicode
import ./chars { is_space }
import ./clue { axis_of_label }
import ./marks { degree_words, spell_out_degrees }
import ./position { Axis }
import ./word_splitting { split_words }

pub fn axis_named_by(cell: Str) -> Axis? {
  axes = split_words(cell, :name).filter_map(word => axis_of_label(word.text.lower_ascii()))
  axis = try axes.first()
  if axes.all(other => other == axis) { axis } else { none }
}

// Returns a cell's last word in lower case, if at most spaces or underscores part it from a degree
// sign or word before it.
pub fn last_word_after_degrees(cell: Str) -> Text? {
  words = split_words(cell, :name)
  last = try words.last()
  spelled = spell_out_degrees(cell[..last.start])
  (before, _) = unicode.split_suffix_where(spelled, c => is_space(c) or c == '_')
  start = try split_words(before, :name).last()?.start
  if degree_words.has(before[start..].lower_ascii()) { last.text.lower_ascii() } else { none }
}
