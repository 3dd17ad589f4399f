// Goes through a text, and reads each pair in it.

import ./finds { Found, Reader }
import ./header_lines { has_southwest_units, read_column_names }
import ./heading { read_wrapped_heading }
import ./heading_after { apply_bracketed_heading, headings_after }
import ./heading_roles { apply_headings }
import ./pairing { Group, Grouper }
import ./position { Order }
import ./reading { Pair }
import ./scanner { Line, Scanner }
import ./scope { Scope, apply_column_names, apply_wrapped_heading }
import ./surroundings { find_doubts }
import ./unwrapping { unwrap_lines }
import ./wrapped_lists { Wraps }

// Calls `visit` for each find, in order. It gets the pair too, unless the find is a crowd of
// numbers.
pub fn search(text: Str, convention: Order?, min_plain_places: Size, visit: fn(Found, Pair?)) {
  unwrapped = unwrap_lines(text)
  var scanner = Scanner(text, min_plain_places), wraps = Wraps(text, unwrapped, min_plain_places)
  var state = Search { text, unwrapped, reader: Reader(text, convention, min_plain_places) }

  while scanner.next_run() is some(next) {
    var run = next
    state.scope.begin_run(run)
    apply_headings(text, edit run.tokens, edit state.scope, scanner.grouper)

    ended_line = run.ended_line
    for sequence in take scanner.sequences_ended_by(run) {
      for group in take wraps.group(sequence) { state.add_group(group, visit) }
    }

    if ended_line is some(line) { state.end_line(line, scanner.grouper) }
  }

  state.report_waiting(text.size, visit)
}

type Search {
  text: Str,
  unwrapped: Str,
  reader: Reader,
  scope: Scope = Scope {},
  waiting: Waiting? = none,
}

// The latest find waits for the next one, since only the text between them can cast doubt on it.
data Waiting { found: Found, pair: Pair?, margin_start: Int }

fn Search.latest_end(self) -> Int { @waiting?.found.end else 0 }

fn Search.add_group(edit self, take group: Group, visit: fn(Found, Pair?)) {
  found = @reader.read(group) else return
  margin_start = @latest_end()
  @report_waiting(found.start, visit)
  @waiting = Waiting {
    found,
    pair: if take group is :pair(pair) { pair } else { none },
    margin_start,
  }
}

// Hands over the waiting find, after reading it again if the text around it gives cause.
fn Search.report_waiting(edit self, margin_end: Int, visit: fn(Found, Pair?)) {
  var find = @waiting.take() else return
  if edit find.pair is some(pair) {
    doubts = find_doubts(pair, @text, @unwrapped, find.margin_start, margin_end)
    end = find.found.end
    headings = headings_after(@text[end..margin_end], @unwrapped[end..margin_end])
    if doubts != pair.doubts or not headings.is_empty() {
      pair.doubts = doubts
      for heading in headings { apply_bracketed_heading(heading, edit pair) }
      find.found.reading = @reader.read_again(pair)
    }
  }

  visit(find.found, find.pair)
}

// Some of what a line says of later pairs only shows once it has ended.
fn Search.end_line(edit self, line: Line, grouper: Grouper) {
  if @latest_end() <= line.start { @heed_cells(line, grouper) }
  label = line.last_label else return
  heading = read_wrapped_heading(@unwrapped, label) else return
  apply_wrapped_heading(heading, edit @scope)
}

// Heeds a line's column names and units, unless the grouper is holding back a pair of that line's.
fn Search.heed_cells(edit self, line: Line, grouper: Grouper) {
  cells = @text[line.start..line.end]
  column_names = read_column_names(cells)
  has_units = has_southwest_units(cells)
  if column_names is none and not has_units { return }
  held_back = grouper.held_back().filter_map(group => @reader.read(group))
  if held_back.any(found => found.end > line.start) { return }

  if has_units { @scope.notes_south_or_west = true }
  if column_names is some(names) { apply_column_names(names, line.last_heading, edit @scope) }
}
