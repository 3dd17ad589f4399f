// Looks for doubts in the text on either side of a pair.

import ./chars { char_at, is_dash, is_digit_at, is_space, skip_spaces }
import ./clue { meaning }
import ./doubts { Doubts }
import ./figure { read_figure }
import ./half { Half }
import ./lines { count_line_breaks }
import ./lone_clues { has_doubtful_label }
import ./margin { Margin }
import ./marks { read_mark }
import ./position { Axis }
import ./reading { Pair }

// Returns the pair's doubts, with those that its margins add. These reach as far as the find before
// it and the one after.
pub fn find_doubts(
  pair: Pair,
  text: Str,
  unwrapped: Str,
  margin_start: Int,
  margin_end: Int,
) -> Doubts {
  first = pair.first
  second = pair.second
  before = Margin { rest: text[margin_start..first.start_with_label()], placement: :before }
  after = Margin { rest: text[second.end_with_label()..margin_end], placement: :after }
  axes = loose_directions(before, first.compass is none and has_letter_before(second))
    + loose_directions(after, second.compass is none and has_letter_after(first))

  Doubts {
    ..pair.doubts,
    has_south: axes.has(:latitude),
    has_west: axes.has(:longitude),
    is_cut_short: may_start_earlier(first, second, before) or may_go_on(second, first, after),
    has_doubtful_label: has_doubtful_label(pair, text, unwrapped, margin_start),
  }
}

fn has_letter_before(half: Half) -> Bool { half.start() < half.figure.start }

fn has_letter_after(half: Half) -> Bool { half.end() > half.figure.end }

// The axis of each south or west among the compass letters and words that come next. If the other
// half has its letter on this side, one `is_expected` here, so it's recognized more readily.
fn loose_directions(margin: Margin, is_expected: Bool) -> List<Axis> {
  var axes = List<Axis>(), rest = copy margin, line_breaks = 0
  loop {
    gap = rest.next_gap()
    line_breaks += count_line_breaks(gap)
    if line_breaks > Int(is_expected) or enters_brackets(gap, margin) { return axes }

    word = rest.next_word()
    some((:compass, axis, is_negative)) = meaning(word.lower_ascii()) else return axes
    if is_negative and is_direction(word, rest, is_expected) { axes.push(axis) }
  }
}

// Brackets have their own rules, by which "(south entrance)" says nothing.
fn enters_brackets(gap: Str, margin: Margin) -> Bool {
  gap.bytes.any(byte => if margin.placement == :after {
    byte is '(' | '['
  } else {
    byte is ')' | ']'
  })
}

// Unlike the s of "it's" and "s = 2", the S of "U.S." or the West of "Key West".
fn is_direction(word: Str, beyond: Margin, is_expected: Bool) -> Bool {
  var rest = copy beyond
  gap = rest.next_gap()
  neighbor = rest.next_word()
  has_other_word =
    not neighbor.is_empty() and neighbor != "and" and meaning(neighbor.lower_ascii()) is none

  is_ending = beyond.placement == :before and gap is "." | "'" | "\u{2019}" | "/" | "&" | "-"
  if has_other_word and is_ending { return false }
  if is_expected { return true }
  if word.size == 1 { return word[0] is 'A'..='Z' }
  not (has_other_word and gap.chars.all(c => (is_space(c) and c != '\t') or is_dash(c)))
}

// Whether a number before the first half may be its degrees, as in "40°, 42.767 N, 74°00.360' W".
fn may_start_earlier(half: Half, other: Half, margin: Margin) -> Bool {
  figure = half.figure
  could_be_minutes = half.start_with_label() == figure.start
    and figure.sign == :absent
    and figure.form != :marked
    and figure.fields[0].whole.size <= 2

  if not could_be_minutes or figure.fields.size >= other.figure.fields.size { return false }

  var rest = copy margin
  if not stays_near(rest.next_gap(), margin) { return false }

  // The number may have a letter or a word for its mark, as in "40d" or "40 degrees".
  word = rest.next_word()
  word.trim_suffix("d").trim_suffix("o").to_u64() is not none or read_mark(word, 0) is not none
}

// Whether a number after the second half may be its minutes, its seconds or its decimals.
fn may_go_on(half: Half, other: Half, margin: Margin) -> Bool {
  figure = half.figure
  if half.end_with_label() > figure.end or figure.places() > 0 { return false }
  if starts_with_fraction(margin.rest) { return true }

  var rest = copy margin
  gap = rest.next_gap()
  next = rest.rest.trim_prefix("and ")
  if not stays_near(gap, margin) or not is_digit_at(next, 0) { return false }
  if figure.fields.size < other.figure.fields.size or could_be_point(gap) { return true }

  number = read_figure(next, 0) else return false
  match read_mark(next, number.end) {
    some(mark) => Int(mark.unit) >= figure.fields.size
    none => figure.form == :whole and number.end <= 2 and gap.chars.all(c => c == ' ')
  }
}

fn stays_near(gap: Str, margin: Margin) -> Bool {
  count_line_breaks(gap) <= 1 and not enters_brackets(gap, margin)
}

fn starts_with_fraction(text: Str) -> Bool {
  at = skip_spaces(text, 0)
  char_at(text, at) is some('¼'..='¾' | '⅐'..='⅞')
    or (is_digit_at(text, at) and char_at(text, at + 1) is some('/' | '\u{2044}'))
}

// One character or entity that doesn't part cells, such as the middle dot of "74·006".
fn could_be_point(gap: Str) -> Bool {
  if gap.starts_with("&") { return gap.find(';') == gap.size - 1 }
  [c] = gap.char_list() else return false
  not is_space(c) and c is not ',' | '\u{ff0c}' | ';' | '|' | '/' | '\r' | '\n'
}
