// The names of a table's latitude and longitude columns, as in "site,gps_lon,gps_lat".

import unicode
import ./chars { is_letter }
import ./clue { meaning }
import ./position { Axis, Order }

pub data ColumnNames { order: Order }

const cell_breaks = ascii_set("\t,;")
const label_initials = ascii_set("lL")

// Finds the first two neighboring cells that name different axes.
pub fn read_column_names(line: Str) -> ColumnNames? {
  if not contains_lat(line) { return none }

  axes = line.split_in(cell_breaks).map(cell => axis_named_by(cell))
  for index in 1..axes.size {
    first = axes[index - 1] else continue
    second = axes[index] else continue
    if first == second { continue }
    return ColumnNames {
      order: if first == :latitude { :latitude_first } else { :longitude_first },
    }
  }

  none
}

// Each label of a latitude starts this way, so most lines needn't be parted into words.
fn contains_lat(line: Str) -> Bool {
  var rest = line.bytes
  while rest.find_in(label_initials) is some(at) {
    if rest[at..].first_items(3).equals_no_case_ascii("lat") { return true }
    rest = rest[at + 1..]
  }

  false
}

fn axis_named_by(cell: Str) -> Axis? {
  axes = words_of(cell).filter_map(word => axis_of_label(word))
  axis = try axes.first()
  if axes.all(other => other == axis) { axis } else { none }
}

fn axis_of_label(word: Str) -> Axis? {
  (kind, axis, _) = try meaning(word.lower_ascii())
  if kind == :label { axis } else { none }
}

// Words are parted by anything but a letter, and where a capital follows a small letter. Unicode
// counts "º" as a letter, but here it's a degree sign.
fn words_of(cell: Str) -> List<Str> {
  var words = List<Str>(), start = 0, previous = ' '
  for (at, c) in unicode.char_indices(cell) {
    is_gap = not is_letter(c) or c == 'º'
    if is_gap or (unicode.is_upper(c) and unicode.is_lower(previous)) {
      if at > start { words.push(cell[start..at]) }
      start = if is_gap { at + c.utf8_size() } else { at }
    }

    previous = c
  }

  if start < cell.size { words.push(cell[start..]) }
  words
}
