// Goes through a text, and reads each pair in it.

import ./header_lines { ColumnNames, has_southwest_units, read_column_names }
import ./heading { headings_after, read_wrapped_heading }
import ./heading_scope { Scope, apply_bracketed_heading, apply_column_names, apply_headings }
import ./json_arrays { JsonArray, find_json_arrays, is_inside }
import ./pairing { Group, Grouper }
import ./position { Order }
import ./reading { Pair, Reading }
import ./scanner { Line, Scanner }
import ./surroundings { find_doubts }
import ./unwrapping { unwrap_lines }
import ./wrapped_lists { Wraps }

// `start` and `end` are byte offsets into the text, and take in the pair's letters and labels.
pub data Found { start: Int, end: Int, reading: Reading }

// Calls `visit` for each find, in order. It gets the pair too, unless the find is a crowd of
// numbers.
// allow(may-not-terminate): Brackets are searched as a text of their own, and nest only two deep.
pub fn search(text: Str, convention: Order?, min_plain_places: Size, visit: fn(Found, Pair?)) {
  arrays = find_json_arrays(text)
  reader = Reader { text, unwrapped: unwrap_lines(text), arrays, convention, min_plain_places }
  var scanner = Scanner(text, min_plain_places), scope = Scope {}
  var wraps = Wraps(text, reader.unwrapped, min_plain_places), latest: Find? = none

  while scanner.next_run() is some(next) {
    var run = next
    if run.is_blank_line { scope = Scope {} }
    if not run.carries_on { scope.in_force = none }
    apply_headings(text, edit run.tokens, edit scope, scanner.grouper)

    ended_line = run.ended_line
    for sequence in take scanner.sequences_ended_by(run) {
      for group in take wraps.group(sequence) {
        found = reader.read(group) else continue
        margin_start = latest?.found.end else 0
        if latest.take() is some(previous) { reader.report(previous, found.start, visit) }
        latest = Find {
          found,
          pair: if take group is :pair(pair) { pair } else { none },
          margin_start,
        }
      }
    }

    line = ended_line else continue
    if (latest?.found.end else 0) <= line.start {
      reader.read_cells(line, scanner.grouper, edit scope)
    }

    if line.last_label is some(start) { reader.heed_wrapped_heading(start, edit scope) }
  }

  if take latest is some(last) { reader.report(last, text.size, visit) }
}

// Whether anything in these brackets would be rewritten or listed.
pub fn holds_pair(inside: Str, min_plain_places: Size) -> Bool {
  var has_find = false
  search(inside, none, min_plain_places, (_, _) => { has_find = true })
  has_find
}

// A find waits for the next one, since only the text between them can cast doubt on it.
data Find { found: Found, pair: Pair?, margin_start: Int }

data Reader {
  text: Str,
  unwrapped: Text,
  arrays: List<JsonArray>,
  convention: Order?,
  min_plain_places: Size,
}

// Nothing is found in a JSON array, and since a bracket parts figures, no find is half in one.
fn Reader.read(self, group: Group) -> Found? {
  match group {
    :crowd(start, end) => {
      if is_inside(@arrays, start) { return none }
      Found { start, end, reading: :refused(:unclear_grouping) }
    }
    :pair(pair) => {
      start = pair.first.start_with_label()
      if is_inside(@arrays, start) { return none }
      reading = try pair.read(@text, @convention, @min_plain_places)
      Found { start, end: pair.second.end_with_label(), reading }
    }
  }
}

// Heeds a line's column names and units, unless the grouper is holding back a pair of that line's.
fn Reader.read_cells(self, line: Line, grouper: Grouper, edit scope: Scope) {
  cells = @text[line.start..line.end]
  column_names = read_column_names(cells)
  has_units = has_southwest_units(cells)
  if column_names is none and not has_units { return }
  held_back = grouper.held_back().filter_map(group => @read(group))
  if held_back.any(found => found.end > line.start) { return }

  if has_units { scope.notes_south_or_west = true }
  if column_names is some(names) { apply_column_names(names, line.last_heading, edit scope) }
}

// The two labels may not belong together, so like column names, they can only veto an order.
fn Reader.heed_wrapped_heading(self, start: Int, edit scope: Scope) {
  heading = read_wrapped_heading(@unwrapped, start) else return
  names = ColumnNames { order: heading.order, say_south_or_west: heading.notes_south_or_west }
  apply_column_names(names, none, edit scope)
}

// Hands over a find, after reading it again if the text around it gives cause.
fn Reader.report(self, take find: Find, margin_end: Int, visit: fn(Found, Pair?)) {
  if edit find.pair is some(pair) {
    doubts = find_doubts(pair, @text, @unwrapped, find.margin_start, margin_end)
    end = find.found.end
    headings = headings_after(@text[end..margin_end], @unwrapped[end..margin_end])
    if doubts != pair.doubts or not headings.is_empty() {
      pair.doubts = doubts
      for heading in headings { apply_bracketed_heading(heading, edit pair) }
      find.found.reading = pair.read(@text, @convention, @min_plain_places)
        else panic("the text around a pair never gets it passed over")
    }
  }

  visit(find.found, find.pair)
}
