// Reads a text that should be just one angle, as a table's cell is.

import ./attach { attach_clues }
import ./half { Half }
import ./spaced { join_spaced_fields }
import ./tokens { read_run }

// Returns none unless all of the text is one figure, with any letter and label that it has.
pub fn read_lone_half(text: Str) -> Half? {
  var at = 0
  run = join_spaced_fields(read_run(text, edit at), follows_label: true)
  [:half(half)] = attach_clues(run) else return none
  if half.is_unclear or half.end_with_label() < text.size { none } else { half }
}
