// Goes through a text, and reads each pair in it.

import ./attach { attach_clues }
import ./heading_scope { Scope, apply_headings }
import ./json_arrays { find_json_arrays, is_inside }
import ./pairing { Grouper }
import ./position { Order }
import ./reading { Pair, Reading }
import ./spaced { join_spaced_fields }
import ./tokens { is_blank_line, leads_on, read_run }

// `start` and `end` are byte offsets into the text, and take in the pair's letters and labels.
pub data Found { start: Int, end: Int, reading: Reading }

// Calls `visit` for each find, in order. It gets the pair too, unless the find is a crowd of
// numbers. Nothing is found in a JSON array, and since a bracket parts figures, no find is half in
// one.
pub fn search(text: Str, convention: Order?, min_plain_places: Size, visit: fn(Found, Pair?)) {
  arrays = find_json_arrays(text)
  var at = 0, grouper = Grouper(min_plain_places), scope = Scope {}

  loop {
    run_start = at
    run = read_run(text, edit at)
    if is_blank_line(text, run_start, run) { scope = Scope {} }
    continues = leads_on(run)
    var tokens = attach_clues(join_spaced_fields(run))
    apply_headings(edit tokens, edit scope)
    if not continues { scope.in_force = none }

    for found in take grouper.add(tokens, continues) {
      match take found {
        :crowd(start, end) => if not is_inside(arrays, start) {
          visit(Found { start, end, reading: :refused(:unclear_grouping) }, none)
        }
        :pair(first, second) => {
          start = first.start_with_label()
          if is_inside(arrays, start) { continue }
          end = second.end_with_label()
          pair = Pair { first, second }
          reading = pair.read(text, convention, min_plain_places) else continue
          visit(Found { start, end, reading }, pair)
        }
      }
    }

    if at == text.size and not continues { return }
  }
}
