// A line of ordinary text that's like a table's header, with column names such as
// "site,gps_lon,gps_lat", or with units.

import unicode
import ./chars { char_at, char_before, is_letter }
import ./compass { may_say_south_or_west, says_south_or_west }
import ./names { axis_named_by }
import ./position { Order }
import ./units { is_southwest_unit }
import ./word_splitting { is_word_letter }

pub data ColumnNames { order: Order, say_south_or_west: Bool }

const cell_breaks = ascii_set("\t,;|")
const label_initials = ascii_set("lL")

// Finds the first two neighboring cells that name different axes.
pub fn read_column_names(line: Str) -> ColumnNames? {
  if not contains_lat(line) { return none }

  cells = line.split_in(cell_breaks)
  axes = cells.map(cell => axis_named_by(cell))
  for index in 1..axes.size {
    first = axes[index - 1] else continue
    second = axes[index] else continue
    if first == second { continue }
    return ColumnNames {
      order: if first == :latitude { :latitude_first } else { :longitude_first },
      say_south_or_west: says_south_or_west(cells[index - 1], :name)
        or says_south_or_west(cells[index], :name),
    }
  }

  none
}

// Whether a cell holds only units with a south or west, as in "site,°N,°W".
pub fn has_southwest_units(line: Str) -> Bool {
  if not may_say_south_or_west(line) { return false }
  line.split_in(cell_breaks)
    .any(cell => is_southwest_unit(cell) and says_south_or_west(cell, :name))
}

// Whether the cell around this part of a text has no other word.
pub fn is_alone_in_cell(text: Str, start: Int, end: Int) -> Bool {
  (before, _) = unicode.split_suffix_where(text[..start], c => is_filler(c))
  (_, after) = unicode.split_prefix_where(text[end..], c => is_filler(c))
  not is_letter(char_before(before, before.size)) and not is_letter(char_at(after, 0))
}

// Whether a character is neither in a word nor at the end of a cell.
fn is_filler(c: Char) -> Bool {
  ends_cell = c is '\r' | '\n' or (u8.of(Int(c)) is some(byte) and cell_breaks.has(byte))
  not ends_cell and not is_word_letter(c)
}

// Each label of a latitude starts this way, so most lines needn't be parted into words.
pub fn contains_lat(line: Str) -> Bool {
  var rest = line.bytes
  while rest.find_in(label_initials) is some(at) {
    if rest[at..].first_items(3).equals_no_case_ascii("lat") { return true }
    rest = rest[at + 1..]
  }

  false
}
