// Two labels together, such as "lat/lon", which give the order of the pairs that they head. Either
// may have notes in brackets, as in "Lon (°E), Lat (°N)".

import ./brackets { bounds_southwest_units, read_brackets, read_compass_brackets }
import ./chars { match_any, skip_spaces, skip_spaces_back }
import ./clue { after_colon, axis_of_label, read_clue }
import ./compass { says_south_or_west }
import ./figure { read_figure }
import ./header_lines { is_alone_in_cell }
import ./position { Axis, Order }
import ./tokens { Token, read_run, read_connector }
import ./words { ascii_letters, continues_word }

// One that ends with a colon or the like introduces what follows it.
pub data Heading {
  order: Order,
  start: Int,
  end: Int,
  introduces: Bool,
  is_bracketed: Bool,
  notes_south_or_west: Bool,
  // Notes apart, each label is the only word in its cell.
  fills_cells: Bool,
}

data Labels {
  order: Order,
  end: Int,
  first_has_note: Bool = false,
  // A semicolon or a note parts them, so they could also be the ends of two clauses.
  are_parted: Bool = false,
  // Where the second label starts, if the first is the only word in its cell.
  second_cell: Int? = none,
}

const links: List<Text> = [",", ";", "/", "-", "_", "&", "and"]
const latitude_first_words: List<Text> = ["latlon", "latlong", "latlng"]
const longitude_first_words: List<Text> = ["lonlat", "longlat", "lnglat"]

// allow(may-not-terminate): A note is read as a text of its own, and notes nest only two deep. And
// read_labels calls itself only after "long", on labels that start with a latitude.
pub fn read_heading(text: Str, start: Int, follows_figure: Bool = false) -> Heading? {
  if text.get(start) is not some('l' | 'L') { return none }
  labels = try read_labels(text, start)
  if continues_word(text, labels.end) { return none }
  if labels.are_parted and labels_one_figure(text, labels.end, follows_figure) { return none }

  var end = skip_notes(text, labels.end, may_be_whole_pair: not labels.first_has_note)

  // The labels may be in brackets themselves, as in "(lat, lon):" or "(lat, lon) (°S, °W)".
  bracket = skip_spaces(text, end)
  closed = if text.get(bracket) is some(')' | ']') { bracket + 1 } else { end }
  end = read_compass_brackets(text, skip_spaces(text, closed)) else end
  colon = after_colon(text, max(closed, end))

  // In "2.29, 48.85 lon/lat (WGS84) is the tower", the verb doesn't stand for a colon.
  introduces = colon is some(after) and (end == labels.end or text[after - 1] is ':' | '=')

  // No label or link names a direction, but a note can, or the brackets of "(south lat, lon):".
  notes_south_or_west = says_south_or_west(text[start..end], :phrase)
    or (closed > bracket and bounds_southwest_units(text, bracket))

  Heading {
    order: labels.order,
    start,
    end: colon else end,
    introduces,
    is_bracketed: is_bracketed(text, start, colon else end),
    notes_south_or_west,
    fills_cells: labels.second_cell is some(second) and is_alone_in_cell(text, second, end),
  }
}

// Reads a heading that may run over the end of its line.
pub fn read_wrapped_heading(unwrapped: Str, start: Int) -> Heading? {
  heading = try read_heading(unwrapped, start)

  // The line break may also part two clauses, as a semicolon does.
  if labels_one_figure(unwrapped, heading.end, follows_figure: false) { none } else { heading }
}

// Whether a heading opens brackets that have no pair of their own, unlike "(lon/lat: 2.29, 48.85)".
fn is_bracketed(text: Str, start: Int, end: Int) -> Bool {
  (_, after) = read_brackets(text, skip_spaces_back(text, start) - 1) else return false
  after <= end or is_note(text[end..after - 1], may_be_whole_pair: true)
}

fn read_labels(text: Str, start: Int) -> Labels? {
  if match_any(text, start, latitude_first_words) is some(end) {
    return Labels { order: :latitude_first, end }
  }

  if match_any(text, start, longitude_first_words) is some(end) {
    return Labels { order: :longitude_first, end }
  }

  (first, first_end) = try read_label(text, start)
  notes_end = skip_notes(text, first_end, may_be_whole_pair: false)
  link = skip_spaces(text, notes_end)
  second_start = skip_spaces(text, match_any(text, link, links) else link)
  (second, end) = try read_label(text, second_start)
  if first == second { return none }

  first_has_note = notes_end > first_end
  are_parted = first_has_note or text[link] == ';'

  // The heading in "the drive was long; latitude and longitude" is the last two.
  is_prose = are_parted
    and read_clue(text, start)?.spelling == :everyday_word
    and read_labels(text, second_start)?.are_parted == false

  if is_prose { return none }
  order: Order = if first == :latitude { :latitude_first } else { :longitude_first }
  second_cell = if is_alone_in_cell(text, start, notes_end) { some(second_start) } else { none }
  Labels { order, end, first_has_note, are_parted, second_cell }
}

fn read_label(text: Str, start: Int) -> (Axis, Int)? {
  end = text.bytes.skip(start, ascii_letters)
  axis = try axis_of_label(text[start..end].lower_ascii())
  (axis, if text.get(end) == '.' { end + 1 } else { end })
}

// Whether the label that ends here belongs to one half of a labeled pair, as the middle one does in
// "it was long; lat 40.7, lon -74.0" and the last in "40.7 lat; lon -74.0".
fn labels_one_figure(text: Str, label_end: Int, follows_figure: Bool) -> Bool {
  var at = after_colon(text, label_end) else label_end, has_figure = false
  loop {
    at = skip_spaces(text, at)
    if read_figure(text, at) is some(figure) {
      if has_figure { return false }
      has_figure = true
      at = figure.end
    } else if read_clue(text, at) is some(clue) {
      if clue.kind == :label { return has_figure }
      at = clue.end
    } else if has_figure and read_connector(text, at) is some((_, end)) {
      at = end
    } else {
      return has_figure and follows_figure
    }
  }
}

// Returns the end of any notes that come next.
fn skip_notes(text: Str, from: Int, may_be_whole_pair: Bool) -> Int {
  var at = from
  while read_brackets(text, skip_spaces(text, at)) is some((inside, end)) {
    if not is_note(inside, may_be_whole_pair) { break }
    at = end
  }

  at
}

// Brackets are more than a note if they hold a label's value, a pair or another heading. Two whole
// numbers may be a pair in "LatLng(40, 74)", but in "Lon [-180, 180], Lat" they're limits.
fn is_note(inside: Str, may_be_whole_pair: Bool) -> Bool {
  var at = 0
  while at < inside.size {
    is_first = at == 0
    run = read_run(inside, edit at)
    is_value = is_first
      and run.any(token => could_be_half(token, even_if_whole: false))
      and run.all(token => token is :half(_) | :clue(_))
      and ends_text(run[run.size - 1], inside)

    has_pair = run
      .split_where(token => token is :connector(:to_word))
      .any(part => part.count(token => could_be_half(token, may_be_whole_pair)) > 1)

    if is_value or has_pair or run.any(token => token is :heading(_)) { return false }
  }

  true
}

// A run's own end is past the word that stopped it, as in "0.5 grid".
fn ends_text(token: Token, text: Str) -> Bool {
  match token {
    :half(half) => skip_spaces(text, half.end()) == text.size
    :clue(clue) => skip_spaces(text, clue.end) == text.size
    :heading(_) | :connector(_) => false
  }
}

fn could_be_half(token: Token, even_if_whole: Bool) -> Bool {
  token is :half(half) and (even_if_whole or half.is_candidate())
}
