// Decides what a pair means, or why it has to be left alone.

import ./chars { char_at, char_before, is_dash, is_digit_at, is_space, is_word_char, skip_spaces }
import ./clue { Clue }
import ./doubts { Doubts }
import ./half { Half }
import ./lone_clues { doubt_lone_direction, rests_on_weak_label }
import ./minus { may_follow_minus }
import ./position { Basis, Order, Position, decide }
import ./words { continues_word, em_dash }

pub type Problem =
  | out_of_range      // 95°N, 74°W
  | malformed         // 40°75'N, 74°W
  | conflicting_sign  // -40.7°N, 74°W
  | conflicting_axes  // 40°N, 74°S
  | unclear_grouping  // 40.7 N 74.0, where the N may be either number's
  | too_few_places    // 120.50, 13.75

pub Problem is Shown {
  fn text(self) -> Text {
    match self {
      :out_of_range => "a latitude is over 90 degrees, or a longitude is over 180"
      :malformed => "the degrees, minutes and seconds don't make an angle"
      :conflicting_sign => "a sign contradicts a compass letter"
      :conflicting_axes => "the letters and labels don't name one latitude and one longitude"
      :unclear_grouping => "it's unclear which numbers, letters and labels go together"
      :too_few_places => "the numbers have too few decimal places to be taken for coordinates"
    }
  }
}

pub type Reading =
  // `order` is the order that the text has them in.
  | position(position: Position, order: Order, basis: Basis)
  | ambiguous(latitude_first: Position, longitude_first: Position)
  | refused(Problem)

pub data Pair { first: Half, second: Half, doubts: Doubts = Doubts {} }

pub fn Pair.is_labeled(self) -> Bool { @first.is_labeled() or @second.is_labeled() }

pub fn Pair.is_under_heading(self) -> Bool {
  @first.heading is not none or @second.heading is not none or @first.heading_above is not none
}

// Returns none if there's no reason to think that the pair was meant as a location.
pub fn Pair.read(self, text: Str, convention: Order?, min_plain_places: Size) -> Reading? {
  // A position has the digits and signs of the text, each on the axis that its clues name.
  claim if result is some(:position(position, order, _)) { @means(position, order) }
  claim if result is some(:ambiguous(one, other)) {
    @means(one, :latitude_first) and @means(other, :longitude_first)
  }

  // No guess: with no clue or heading, a pair that also works swapped was placed by the convention.
  claim if result is some(:position(position, order, _)) and position.longitude.is_at_most(90) {
    @has_stated_order() or convention == order
  }

  claim if result is some(:ambiguous(_, _)) { not @has_stated_order() and convention is none }

  // A pair with no labels is never placed against the heading above it, or in spite of its notes.
  claim if result is some(:position(_, order, _))
      and @first.label is none
      and @second.label is none {
    not @first.is_noted_south_or_west
      and not @second.is_noted_south_or_west
      and if @first.heading is none and @second.heading is none {
        (@first.heading_above else order) == order
      }
  }

  // Where both orders were given, it isn't placed or left to a convention.
  claim if @second.is_order_disputed and @first.label is none and @second.label is none {
    result is none | some(:refused(_))
  }

  // No pair is placed if either half is in doubt, as it is when a direction isn't clearly its own.
  claim if @first.doubt is not none or @second.doubt is not none {
    result is none | some(:refused(_))
  }

  // Near a loose south or west, no angle is north or east unless its own letter says so.
  claim if result is some(:position(position, order, _)) {
    (north, east) = if order == :latitude_first { (@first, @second) } else { (@second, @first) }
    (not @doubts.has_south or position.latitude.is_negative or north.compass is not none)
      and (not @doubts.has_west or position.longitude.is_negative or east.compass is not none)
  }

  // No pair is placed against a heading that covers it.
  claim if result is some(:position(_, order, _)) {
    (@first.heading else order) == order and (@second.heading else order) == order
  }

  // Digits that may be the rest of a number are never guessed at.
  claim if @first.figure.may_be_tail { result is none | some(:refused(_)) }

  // Nor is an angle that may have more to it.
  claim if @doubts.is_cut_short { result is none | some(:refused(_)) }

  // Nor is a label that may belong to the words before it.
  claim if @doubts.has_doubtful_label { result is none | some(:refused(_)) }

  // Nor is a pair that may be the halves of two others.
  claim if @doubts.is_out_of_step { result is none | some(:refused(_)) }

  // No angle reaches across a tab.
  claim if result is some(:position(_, _, _)) {
    not text[@first.start()..@first.end()].has('\t')
      and not text[@second.start()..@second.end()].has('\t')
  }

  // As in 1.234E5, it's part of something longer. But "S1,40°42'N" may be a name and a latitude.
  may_follow_name = @first.is_unclear() and @first.figure.fields[0].has_decimal_comma
  if is_word_char(char_before(text, @first.start())) and not may_follow_name { return none }
  if is_word_char(char_at(text, @second.end())) { return none }

  has_late_decimals = @first.figure.has_late_decimals or @second.figure.has_late_decimals
  if has_late_decimals and not (@first.has_clue() or @second.has_clue() or @is_labeled()) {
    return none
  }

  reading = @interpret(text, convention, min_plain_places) catch problem {
    is_plain = not is_marked_out(@first) and not is_marked_out(@second)
    return if is_plain and problem is :out_of_range | :malformed { none } else { :refused(problem) }
  }

  if @may_be_misread(text) { :refused(:unclear_grouping) } else { reading }
}

// These are asked last, since any other problem says more about the pair.
fn Pair.may_be_misread(self, text: Str) -> Bool {
  @doubts.has_doubtful_label
    or @doubts.is_out_of_step
    or doubt_lone_direction(self, text) == :about_side
    or spans_cells(text, @first)
    or spans_cells(text, @second)
}

// What's beyond a tab may be another cell, which a rewrite would take out of its row.
fn spans_cells(text: Str, half: Half) -> Bool { text[half.start()..half.end()].has('\t') }

fn is_marked_out(half: Half) -> Bool {
  half.has_clue() or half.is_labeled() or half.figure.fields.size > 1
}

fn Pair.interpret(self, text: Str, convention: Order?, min_plain_places: Size) -> Reading {
  if @is_unclear(text) { fail Problem.unclear_grouping }
  first = @first.figure.angle(is_negative(@first)) else fail Problem.malformed
  second = @second.figure.angle(is_negative(@second)) else fail Problem.malformed
  match decide(first, second, @stated_order(), convention) {
    :out_of_range => fail Problem.out_of_range
    _ if @first.figure.may_be_tail or @is_ruled_out_from_above() => fail Problem.unclear_grouping
    :ambiguous(one, other) => {
      if @loses_side(one, :latitude_first) and @loses_side(other, :longitude_first) {
        fail Problem.unclear_grouping
      }

      :ambiguous(one, other)
    }
    :settled(position, order, basis) => {
      if @loses_side(position, order) { fail Problem.unclear_grouping }
      if not @is_convincing(min_plain_places) { fail Problem.too_few_places }
      if @distant_heading() is some(headed) and headed != order { fail Problem.unclear_grouping }
      :position(position, order, basis)
    }
  }
}

// Whether a loose south or west could be about an angle that this reading has as north or east.
fn Pair.loses_side(self, position: Position, order: Order) -> Bool {
  latitude_letter = if order == :latitude_first { @first.compass } else { @second.compass }
  longitude_letter = if order == :latitude_first { @second.compass } else { @first.compass }
  (@doubts.has_south and latitude_letter is none and not position.latitude.is_negative)
    or (@doubts.has_west and longitude_letter is none and not position.longitude.is_negative)
}

// A heading after a pair that spans two lines settles a dispute only for its second half.
fn Pair.is_ruled_out_from_above(self) -> Bool {
  if @first.label is not none or @second.label is not none { return false }
  @second.is_order_disputed or @first.is_noted_south_or_west or @second.is_noted_south_or_west
}

// The order of a heading that may or may not be about this pair, since other words came between.
fn Pair.distant_heading(self) -> Order? {
  if @is_labeled() { none } else { @first.heading_above }
}

fn Pair.is_convincing(self, min_plain_places: Size) -> Bool {
  @first.is_convincing(min_plain_places) and @second.is_convincing(min_plain_places)
}

fn is_negative(half: Half) -> Bool { half.is_negative() else fail Problem.conflicting_sign }

// Returns the order that every clue agrees on, or none if there are no clues.
fn Pair.stated_order(self) -> Order? {
  votes = [
    @first.heading,
    @second.heading,
    order_by(@first.compass, is_on_first: true),
    order_by(@first.label, is_on_first: true),
    order_by(@second.compass, is_on_first: false),
    order_by(@second.label, is_on_first: false),
  ].filter_map(vote => vote)

  if votes.any(vote => vote != votes[0]) { fail Problem.conflicting_axes }
  votes.first()
}

fn order_by(clue: Clue?, is_on_first: Bool) -> Order? {
  if ((try clue).axis == :latitude) == is_on_first { :latitude_first } else { :longitude_first }
}

fn Pair.is_unclear(self, text: Str) -> Bool {
  if @first.is_unclear() or @second.is_unclear() or @doubts.is_cut_short { return true }

  if has_parted_letter(text, @first) or has_parted_letter(text, @second) { return true }

  // The 12 of "N 40° W 74° 12 people" isn't minutes, since the other half has none.
  is_loose = @first.figure.ends_loosely or @second.figure.ends_loosely
  if is_loose and @first.figure.fields.size != @second.figure.fields.size { return true }

  if @may_end_earlier(text) or @could_gain_digits(text) { return true }

  // A tail is refused later, once it's known that the numbers could be a location.
  if not @first.figure.may_be_tail and starts_unclearly(text, @first) { return true }

  // A dash may join the halves, as in "N40.7-W74.0", and then it's replaced along with them.
  if has_dash_before_letter(text, @second)
      and text[@first.end()..@second.start()].char_count() > 1 {
    return true
  }

  if @second.compass is none and may_follow_minus(text, @second.start()) { return true }

  // O is west in Spanish and French, but east in German.
  next = skip_spaces(text, @second.end())
  if @second.compass is none and text.get(next) == 'O' and not continues_word(text, next + 1) {
    return true
  }

  rests_on_weak_label(self) or doubt_lone_direction(self, text) == :about_order
}

// In "37.7749,N", the letter may be a cell of its own, which a rewrite would take out of its row.
fn has_parted_letter(text: Str, half: Half) -> Bool {
  half.compass is some(letter) and skip_spaces(text, half.figure.end) < letter.start
}

// Whether the end of the second figure may be other text, which a rewrite would delete. It takes
// something that the first figure doesn't have, such as a closing quote or "5 min".
fn Pair.may_end_earlier(self, text: Str) -> Bool {
  first = @first.figure
  second = @second.figure
  if @second.end_with_label() > second.end { return false }
  if second.ends_oddly and second.fields.size > first.fields.size { return true }
  if first.form != :marked or first.fields.size == 1 or second.fields.size == 1 { return false }

  usual_mark = first.last_mark(text)
  (usual_mark.is_empty() or first.fields.size == second.fields.size)
    and second.last_mark(text).strip_prefix(usual_mark) is some(extra)
    and not extra.is_empty()
}

// In the signed style, "74W,5" would become "-74,5". Either half may be written last.
fn Pair.could_gain_digits(self, text: Str) -> Bool {
  end = @second.end()
  text.get(end) is some(',' | '.' | ':')
    and is_digit_at(text, end + 1)
    and (@first.figure.is_whole_degrees() or @second.figure.is_whole_degrees())
}

// Whether what touches the front of a half could change its meaning, now or once it's rewritten.
fn starts_unclearly(text: Str, half: Half) -> Bool {
  // A long dash may be a minus sign, or may open an aside.
  if char_at(text, half.start()) == em_dash { return true }
  if has_dash_before_letter(text, half) or may_follow_minus(text, half.start()) { return true }

  // When the letter moves, ".N 5" would become ".5", and "17,N40.7" would become one number.
  before = char_before(text, half.start()) else return false
  if before == '.' and char_before(text, half.start() - 1) != '.' { return true }
  is_digit_at(text, half.start() - before.utf8_size() - 1)
    and not is_space(before)
    and before is not '\n' | '\r' | ';' | '(' | '['
}

// The dash of "-N40.7" would become a minus sign when the letter moves.
fn has_dash_before_letter(text: Str, half: Half) -> Bool {
  half.start() < half.figure.start and is_dash(char_before(text, half.start()))
}

pub spec fn Pair.means(self, position: Position, order: Order) -> Bool {
  (north, east) = if order == :latitude_first { (@first, @second) } else { (@second, @first) }
  north.means(position.latitude)
    and north.can_be(:latitude)
    and east.means(position.longitude)
    and east.can_be(:longitude)
}

spec fn Pair.has_stated_order(self) -> Bool {
  @first.compass is not none
    or @first.label is not none
    or @first.heading is not none
    or @second.compass is not none
    or @second.label is not none
    or @second.heading is not none
}
