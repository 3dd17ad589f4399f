// What the text around a pair says against the way that it was read.

import ./chars { is_dash, is_space }
import ./clue { meaning }
import ./half { Half }
import ./margin { Margin, Margins, count_line_breaks }
import ./position { Axis }

// A south or a west is near the pair, though it wasn't given to either number.
pub data Doubts { has_south: Bool = false, has_west: Bool = false }

pub fn find_doubts(first: Half, second: Half, margins: Margins) -> Doubts {
  axes = loose_directions(margins.before, first.compass is none and has_letter_before(second))
    + loose_directions(margins.after, second.compass is none and has_letter_after(first))

  Doubts { has_south: axes.has(:latitude), has_west: axes.has(:longitude) }
}

fn has_letter_before(half: Half) -> Bool { half.start() < half.figure.start }

fn has_letter_after(half: Half) -> Bool { half.end() > half.figure.end }

// The axis of each south or west among the compass letters and words that come next. If the other
// half has its letter on this side, one `is_expected` here, so it's recognized more readily.
fn loose_directions(margin: Margin, is_expected: Bool) -> List<Axis> {
  var axes = List<Axis>(), rest = copy margin, line_breaks = 0
  loop {
    gap = rest.next_gap()
    line_breaks += count_line_breaks(gap)
    if line_breaks > Int(is_expected) or enters_brackets(gap, margin) { return axes }

    word = rest.next_word()
    some((:compass, axis, is_negative)) = meaning(word.lower_ascii()) else return axes
    if is_negative and is_direction(word, rest, is_expected) { axes.push(axis) }
  }
}

// Brackets have their own rules, by which "(south entrance)" says nothing.
fn enters_brackets(gap: Str, margin: Margin) -> Bool {
  gap.bytes.any(byte => if margin.side == :after { byte is '(' | '[' } else { byte is ')' | ']' })
}

// Unlike the s of "it's" and "s = 2", the S of "U.S." or the West of "Key West".
fn is_direction(word: Str, beyond: Margin, is_expected: Bool) -> Bool {
  var rest = copy beyond
  gap = rest.next_gap()
  neighbor = rest.next_word()
  has_other_word =
    not neighbor.is_empty() and neighbor != "and" and meaning(neighbor.lower_ascii()) is none

  is_ending = beyond.side == :before and gap is "." | "'" | "\u{2019}" | "/" | "&" | "-"
  if has_other_word and is_ending { return false }
  if is_expected { return true }
  if word.size == 1 { return word[0] is 'A'..='Z' }
  not (has_other_word and gap.chars.all(c => (is_space(c) and c != '\t') or is_dash(c)))
}
