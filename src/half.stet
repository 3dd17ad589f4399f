// A figure with whatever clues belong to it, which may be half of a pair.

import ./angle { Angle }
import ./clue { Clue }
import ./doubts { HalfDoubt }
import ./figure { Figure }
import ./position { Axis, Order }

pub data Half {
  figure: Figure,
  compass: Clue? = none,
  label: Clue? = none,
  // This heading is surely about it, so it gives the order.
  heading: Order? = none,
  // This one is above it, though other words may have come between. So it can only veto an order.
  heading_above: Order? = none,
  // Both orders have been given for it, and no heading beside it settles which.
  is_order_disputed: Bool = false,
  // A heading's notes or a column's name say south or west, so its sign may not be what it seems.
  is_noted_south_or_west: Bool = false,
  // It's one of the two figures next to a heading, so even a whole number counts.
  is_announced: Bool = false,
  // Any of these gets its pair refused.
  doubt: HalfDoubt? = none,
}

// The part that a rewrite replaces is the figure and its compass letter, but not its label.
pub fn Half.start(self) -> Int {
  claim result == @figure.start or result == @compass?.start
  claim result <= @figure.start and if @compass is some(clue) { result <= clue.start }

  min(@figure.start, @compass?.start else @figure.start)
}

pub fn Half.end(self) -> Int {
  claim result == @figure.end or result == @compass?.end
  claim result >= @figure.end and if @compass is some(clue) { result >= clue.end }

  max(@figure.end, @compass?.end else @figure.end)
}

// Gives it the order of a heading right beside it, which settles any dispute.
pub fn Half.announce(edit self, order: Order) {
  @heading = order
  @is_order_disputed = false
  @is_announced = true
}

pub fn Half.touches_compass(self) -> Bool {
  @compass is some(clue) and (clue.end == @figure.start or clue.start == @figure.end)
}

pub fn Half.axis(self) -> Axis? { @compass?.axis else @label?.axis }

// Returns none if its sign contradicts its letter. "-74 W" says west twice, and is never meant as a
// double negative.
pub fn Half.is_negative(self) -> Bool? {
  sign = @figure.sign
  compass = @compass else return sign == :minus
  if sign != :absent and (sign == :minus) != compass.is_negative { return none }
  compass.is_negative
}

pub fn Half.fits(self, axis: Axis) -> Bool {
  @figure.angle(is_negative: false)?.is_within(axis.limit) == true
}

pub fn Half.is_unclear(self) -> Bool { @doubt is not none }

// An unclear half counts as having one, so that its pair is listed.
pub fn Half.has_clue(self) -> Bool { @axis() is not none or @is_unclear() }

pub fn Half.is_labeled(self) -> Bool { @label is not none or @heading is not none }

pub fn Half.start_with_label(self) -> Int { min(@start(), @label?.start else @start()) }

pub fn Half.end_with_label(self) -> Int { max(@end(), @label?.end else @end()) }

// Whether it could be a coordinate at all, unlike 12, 12:30, 1,234 or the S01 of S01E05.
pub fn Half.is_candidate(self) -> Bool {
  if @label is not none or @is_announced or @is_unclear() { return true }
  match @figure.form {
    :whole => @compass is some(clue) and clue.end != @figure.start
    :decimal => true
    :decimal_comma | :unmarked_fields => @compass is not none
    :marked => @compass is not none or not @figure.is_whole_degrees()
  }
}

// Whether it's unlikely to be anything but a coordinate, unlike 12.50, 21.5° or "3 north".
pub fn Half.is_convincing(self, min_plain_places: Size) -> Bool {
  if @is_labeled() or @figure.places() >= min_plain_places { return true }
  if @figure.fields.size > 1 and not @figure.ends_loosely { return true }
  @compass is some(clue) and (@figure.form != :whole or clue.spelling == :capital)
}

// The angle has the half's digits, and is negative just if its text has a minus sign, an S or a W.
pub spec fn Half.means(self, angle: Angle) -> Bool {
  is_south_or_west = @compass is some(clue) and clue.says_south_or_west()
  @figure.has_size_of(angle)
    and angle.is_negative == (@figure.starts_with_minus() or is_south_or_west)
}

// Neither its letter nor its label names the other axis.
pub spec fn Half.can_be(self, axis: Axis) -> Bool {
  is_latitude = axis == :latitude
  (@compass is not some(letter) or letter.says_latitude() == is_latitude)
    and (@label is not some(label) or label.says_latitude() == is_latitude)
}
