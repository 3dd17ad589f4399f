// The reasons to think that it's unclear which of a pair's numbers, letters and labels go together.
//
// Each gives the problem `:unclear_grouping`. They come in three ranks, which Pair.interpret asks
// in turn among the pair's other problems: `has_unclear_parts`, `is_ruled_out` and
// `may_be_misread`.

import ./chars { char_at, char_before, is_dash, is_digit_at, is_space, skip_spaces }
import ./half { Half }
import ./lone_clues { doubt_lone_direction, rests_on_weak_label }
import ./minus { may_follow_minus }
import ./position { Order, Position }
import ./reading { Pair, Reading }
import ./words { continues_word, em_dash }

// Why a half is unclear. These are seen before it's known what it pairs with.
pub type HalfDoubt =
  | stray_clue        // 40.7 N 74.0, where the N may be either number's
  | compass_brackets  // 122.4194 (west)
  | spaced_fields     // 40 42 46 N, where the 46 may be seconds
  | unclear_heading   // Two headings disagree, or one may be about another pair.

// What the text around a pair says against it.
pub data Doubts {
  // A south or a west is near the pair, though it wasn't given to either number.
  has_south: Bool = false,
  has_west: Bool = false,
  // A number beside the pair may be the rest of one of its angles.
  is_cut_short: Bool = false,
  // Only the first number has a label, which may be the end of a heading or a sentence.
  has_doubtful_label: Bool = false,
  // Its sequence may start inside a pair that began on the line above.
  is_out_of_step: Bool = false,
}

// The first rank. It isn't known what the two angles are, so nothing else can be said of them.
pub fn has_unclear_parts(pair: Pair, text: Str) -> Bool {
  if pair.first.is_unclear() or pair.second.is_unclear() or pair.doubts.is_cut_short { return true }

  if has_parted_letter(text, pair.first) or has_parted_letter(text, pair.second) { return true }

  // The 12 of "N 40° W 74° 12 people" isn't minutes, since the other half has none.
  is_loose = pair.first.figure.ends_loosely or pair.second.figure.ends_loosely
  if is_loose and pair.first.figure.fields.size != pair.second.figure.fields.size { return true }

  if may_end_earlier(pair, text) or could_gain_digits(pair, text) { return true }

  // A tail is left to the second rank.
  if not pair.first.figure.may_be_tail and starts_unclearly(text, pair.first) { return true }

  // A dash may join the halves, as in "N40.7-W74.0", and then it's replaced along with them.
  if has_dash_before_letter(text, pair.second)
      and text[pair.first.end()..pair.second.start()].char_count() > 1 {
    return true
  }

  if pair.second.compass is none and may_follow_minus(text, pair.second.start()) { return true }

  // O is west in Spanish and French, but east in German.
  next = skip_spaces(text, pair.second.end())
  if pair.second.compass is none and text.get(next) == 'O' and not continues_word(text, next + 1) {
    return true
  }

  rests_on_weak_label(pair) or doubt_lone_direction(pair, text) == :about_order
}

// The second rank. These only matter if the numbers could be a location, so that other numbers
// aren't listed for them.
pub fn is_ruled_out(pair: Pair, reading: Reading) -> Bool {
  if pair.first.figure.may_be_tail or is_ruled_out_from_above(pair) { return true }
  match reading {
    :position(position, order, _) => loses_side(pair, position, order)
    :ambiguous(one, other) =>
      loses_side(pair, one, :latitude_first) and loses_side(pair, other, :longitude_first)
    :refused(_) => false
  }
}

// The last rank. Any other problem says more about the pair.
pub fn may_be_misread(pair: Pair, reading: Reading, text: Str) -> Bool {
  (reading is :position(_, order, _) and opposes_distant_heading(pair, order))
    or pair.doubts.has_doubtful_label
    or pair.doubts.is_out_of_step
    or doubt_lone_direction(pair, text) == :about_side
    or spans_cells(text, pair.first)
    or spans_cells(text, pair.second)
}

// In "37.7749,N", the letter may be a cell of its own, which a rewrite would take out of its row.
fn has_parted_letter(text: Str, half: Half) -> Bool {
  half.compass is some(letter) and skip_spaces(text, half.figure.end) < letter.start
}

// Whether the end of the second figure may be other text, which a rewrite would delete. It takes
// something that the first figure doesn't have, such as a closing quote or "5 min".
fn may_end_earlier(pair: Pair, text: Str) -> Bool {
  first = pair.first.figure
  second = pair.second.figure
  if pair.second.end_with_label() > second.end { return false }
  if second.ends_oddly and second.fields.size > first.fields.size { return true }
  if first.form != :marked or first.fields.size == 1 or second.fields.size == 1 { return false }

  usual_mark = first.last_mark(text)
  (usual_mark.is_empty() or first.fields.size == second.fields.size)
    and second.last_mark(text).strip_prefix(usual_mark) is some(extra)
    and not extra.is_empty()
}

// In the signed style, "74W,5" would become "-74,5". Either half may be written last.
fn could_gain_digits(pair: Pair, text: Str) -> Bool {
  end = pair.second.end()
  text.get(end) is some(',' | '.' | ':')
    and is_digit_at(text, end + 1)
    and (pair.first.figure.is_whole_degrees() or pair.second.figure.is_whole_degrees())
}

// Whether what touches the front of a half could change its meaning, now or once it's rewritten.
fn starts_unclearly(text: Str, half: Half) -> Bool {
  // A long dash may be a minus sign, or may just be punctuation.
  if char_at(text, half.start()) == em_dash { return true }
  if has_dash_before_letter(text, half) or may_follow_minus(text, half.start()) { return true }

  // When the letter moves, ".N 5" would become ".5", and "17,N40.7" would become one number.
  before = char_before(text, half.start()) else return false
  if before == '.' and char_before(text, half.start() - 1) != '.' { return true }
  is_digit_at(text, half.start() - before.utf8_size() - 1)
    and not is_space(before)
    and before is not '\n' | '\r' | ';' | '(' | '['
}

// The dash of "-N40.7" would become a minus sign when the letter moves.
fn has_dash_before_letter(text: Str, half: Half) -> Bool {
  half.start() < half.figure.start and is_dash(char_before(text, half.start()))
}

// A heading after a pair that spans two lines settles a dispute only for its second half.
fn is_ruled_out_from_above(pair: Pair) -> Bool {
  if pair.first.label is not none or pair.second.label is not none { return false }
  pair.second.is_order_disputed
    or pair.first.is_noted_south_or_west
    or pair.second.is_noted_south_or_west
}

// Whether a loose south or west could be about an angle that this reading has as north or east.
fn loses_side(pair: Pair, position: Position, order: Order) -> Bool {
  latitude_letter = if order == :latitude_first { pair.first.compass } else { pair.second.compass }
  longitude_letter = if order == :latitude_first { pair.second.compass } else { pair.first.compass }
  (pair.doubts.has_south and latitude_letter is none and not position.latitude.is_negative)
    or (pair.doubts.has_west and longitude_letter is none and not position.longitude.is_negative)
}

// Other words came between that heading and the pair, so it may or may not be about it.
fn opposes_distant_heading(pair: Pair, order: Order) -> Bool {
  not pair.is_labeled() and (pair.first.heading_above else order) != order
}

// What's beyond a tab may be another cell, which a rewrite would take out of its row.
fn spans_cells(text: Str, half: Half) -> Bool { text[half.start()..half.end()].has('\t') }
