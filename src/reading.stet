// Decides what a pair means, or why it has to be left alone.

import ./chars { char_at, char_before, is_word_char }
import ./clue { Clue }
import ./doubts { Doubts, has_unclear_parts, is_ruled_out, may_be_misread }
import ./half { Half }
import ./position { Basis, Order, Position, decide }

pub type Problem =
  | out_of_range      // 95°N, 74°W
  | malformed         // 40°75'N, 74°W
  | conflicting_sign  // -40.7°N, 74°W
  | conflicting_axes  // 40°N, 74°S
  | unclear_grouping  // 40.7 N 74.0, where the N may be either number's
  | too_few_places    // 120.50, 13.75

pub Problem is Shown {
  fn text(self) -> Text {
    match self {
      :out_of_range => "a latitude is over 90 degrees, or a longitude is over 180"
      :malformed => "the degrees, minutes and seconds don't make an angle"
      :conflicting_sign => "a sign contradicts a compass letter"
      :conflicting_axes => "the letters and labels don't name one latitude and one longitude"
      :unclear_grouping => "it's unclear which numbers, letters and labels go together"
      :too_few_places => "the numbers have too few decimal places to be taken for coordinates"
    }
  }
}

pub type Reading =
  // `order` is the order that the text has them in.
  | position(position: Position, order: Order, basis: Basis)
  | ambiguous(latitude_first: Position, longitude_first: Position)
  | refused(Problem)

pub data Pair { first: Half, second: Half, doubts: Doubts = Doubts {} }

pub fn Pair.is_labeled(self) -> Bool { @first.is_labeled() or @second.is_labeled() }

pub fn Pair.is_under_heading(self) -> Bool {
  @first.heading is not none or @second.heading is not none or @first.heading_above is not none
}

// Returns none if there's no reason to think that the pair was meant as a location.
pub fn Pair.read(self, text: Str, convention: Order?, min_plain_places: Size) -> Reading? {
  // A position has the digits and signs of the text, each on the axis that its clues name.
  claim if result is some(:position(position, order, _)) { @means(position, order) }
  claim if result is some(:ambiguous(one, other)) {
    @means(one, :latitude_first) and @means(other, :longitude_first)
  }

  // No guess: with no clue or heading, a pair that also works swapped was placed by the convention.
  claim if result is some(:position(position, order, _)) and position.longitude.is_at_most(90) {
    @has_stated_order() or convention == order
  }

  claim if result is some(:ambiguous(_, _)) { not @has_stated_order() and convention is none }

  // A pair with no labels is never placed against the heading above it, or in spite of its notes.
  claim if result is some(:position(_, order, _))
      and @first.label is none
      and @second.label is none {
    not @first.is_noted_south_or_west
      and not @second.is_noted_south_or_west
      and if @first.heading is none and @second.heading is none {
        (@first.heading_above else order) == order
      }
  }

  // Where both orders were given, it isn't placed or left to a convention.
  claim if @second.is_order_disputed and @first.label is none and @second.label is none {
    result is none | some(:refused(_))
  }

  // No pair is placed if either half is in doubt, as it is when a direction isn't clearly its own.
  claim if @first.doubt is not none or @second.doubt is not none {
    result is none | some(:refused(_))
  }

  // Near a loose south or west, no angle is north or east unless its own letter says so.
  claim if result is some(:position(position, order, _)) {
    (north, east) = if order == :latitude_first { (@first, @second) } else { (@second, @first) }
    (not @doubts.has_south or position.latitude.is_negative or north.compass is not none)
      and (not @doubts.has_west or position.longitude.is_negative or east.compass is not none)
  }

  // No pair is placed against a heading that covers it.
  claim if result is some(:position(_, order, _)) {
    (@first.heading else order) == order and (@second.heading else order) == order
  }

  // Digits that may be the rest of a number are never guessed at.
  claim if @first.figure.may_be_tail { result is none | some(:refused(_)) }

  // Nor is an angle that may have more to it.
  claim if @doubts.is_cut_short { result is none | some(:refused(_)) }

  // Nor is a label that may belong to the words before it.
  claim if @doubts.has_doubtful_label { result is none | some(:refused(_)) }

  // Nor is a pair that may be the halves of two others.
  claim if @doubts.is_out_of_step { result is none | some(:refused(_)) }

  // No angle reaches across a tab.
  claim if result is some(:position(_, _, _)) {
    not text[@first.start()..@first.end()].has('\t')
      and not text[@second.start()..@second.end()].has('\t')
  }

  // As in 1.234E5, it's part of something longer. But "S1,40°42'N" may be a name and a latitude.
  may_follow_name = @first.is_unclear() and @first.figure.fields[0].has_decimal_comma
  if is_word_char(char_before(text, @first.start())) and not may_follow_name { return none }
  if is_word_char(char_at(text, @second.end())) { return none }

  has_late_decimals = @first.figure.has_late_decimals or @second.figure.has_late_decimals
  if has_late_decimals and not (@first.has_clue() or @second.has_clue() or @is_labeled()) {
    return none
  }

  @interpret(text, convention, min_plain_places) catch problem {
    is_plain = not is_marked_out(@first) and not is_marked_out(@second)
    return if is_plain and problem is :out_of_range | :malformed { none } else { :refused(problem) }
  }
}

fn is_marked_out(half: Half) -> Bool {
  half.has_clue() or half.is_labeled() or half.figure.fields.size > 1
}

// Fails with the first of the pair's problems, so each step here outranks those below it.
fn Pair.interpret(self, text: Str, convention: Order?, min_plain_places: Size) -> Reading {
  if has_unclear_parts(self, text) { fail Problem.unclear_grouping }

  first = @first.figure.angle(is_negative(@first)) else fail Problem.malformed
  second = @second.figure.angle(is_negative(@second)) else fail Problem.malformed
  reading: Reading = match decide(first, second, @stated_order(), convention) {
    :out_of_range => fail Problem.out_of_range
    :ambiguous(one, other) => :ambiguous(one, other)
    :settled(position, order, basis) => :position(position, order, basis)
  }

  if is_ruled_out(self, reading) { fail Problem.unclear_grouping }
  if reading is :position(_, _, _) and not @is_convincing(min_plain_places) {
    fail Problem.too_few_places
  }

  if may_be_misread(self, reading, text) { fail Problem.unclear_grouping }
  reading
}

fn Pair.is_convincing(self, min_plain_places: Size) -> Bool {
  @first.is_convincing(min_plain_places) and @second.is_convincing(min_plain_places)
}

fn is_negative(half: Half) -> Bool { half.is_negative() else fail Problem.conflicting_sign }

// Returns the order that every clue agrees on, or none if there are no clues.
fn Pair.stated_order(self) -> Order? {
  votes = [
    @first.heading,
    @second.heading,
    order_by(@first.compass, is_on_first: true),
    order_by(@first.label, is_on_first: true),
    order_by(@second.compass, is_on_first: false),
    order_by(@second.label, is_on_first: false),
  ].filter_map(vote => vote)

  if votes.any(vote => vote != votes[0]) { fail Problem.conflicting_axes }
  votes.first()
}

fn order_by(clue: Clue?, is_on_first: Bool) -> Order? {
  if ((try clue).axis == :latitude) == is_on_first { :latitude_first } else { :longitude_first }
}

pub spec fn Pair.means(self, position: Position, order: Order) -> Bool {
  (north, east) = if order == :latitude_first { (@first, @second) } else { (@second, @first) }
  north.means(position.latitude)
    and north.can_be(:latitude)
    and east.means(position.longitude)
    and east.can_be(:longitude)
}

spec fn Pair.has_stated_order(self) -> Bool {
  @first.compass is not none
    or @first.label is not none
    or @first.heading is not none
    or @second.compass is not none
    or @second.label is not none
    or @second.heading is not none
}
