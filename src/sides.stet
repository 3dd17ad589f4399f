// What a table's cells say about the side that a column's numbers are on.

import ./compass { direction_of, may_say_south_or_west }
import ./names { last_word_after_degrees }
import ./position { Axis }
import ./units { is_unit, unit_words }
import ./word_splitting { lower_words }

pub type Sides =
  | unsaid         // Lon
  | north_or_east  // Lon (°E)
  | south_or_west  // Lon (°W), whose only direction is its own axis's
  | mixed          // Lon (E/W), west_lon, or any other name with a south or west

pub fn Sides.has_south_or_west(self) -> Bool { self is :south_or_west | :mixed }

pub fn Sides.joined(self, other: Sides) -> Sides {
  if self == :unsaid { return other }
  if other == :unsaid or other == self { self } else { :mixed }
}

// "west_lon" may be the edge of a box, and "negative is west" says that a bare number is east. So a
// south or west is only trusted where it's written as a unit.
pub fn sides_named_by(cell: Str, axis: Axis) -> Sides {
  claim if result == :south_or_west { ends_with_side_in_degrees(cell, axis) }

  // One that isn't trusted isn't forgotten either.
  claim result.has_south_or_west() == sides_mentioned_in(cell, axis).has_south_or_west()

  sides = sides_mentioned_in(cell, axis)
  if sides != :south_or_west { return sides }

  last = last_word_after_degrees(cell) else return :mixed
  if sides_of_word(last, axis) == :south_or_west { :south_or_west } else { :mixed }
}

fn sides_mentioned_in(cell: Str, axis: Axis) -> Sides {
  var sides = Sides.unsaid
  for word in lower_words(cell, :name) { sides = sides.joined(sides_of_word(word, axis)) }
  sides
}

// Whether a cell holds only an axis's south or west, apart from any punctuation or units.
pub fn is_only_south_or_west(cell: Str, axis: Axis) -> Bool {
  may_say_south_or_west(cell)
    and unit_words(cell) is not none
    and sides_mentioned_in(cell, axis) == :south_or_west
}

// Whether any of a cell's words is this axis's south or west, alone or as half of one like "SW".
pub fn mentions_south_or_west(cell: Str, axis: Axis) -> Bool {
  may_say_south_or_west(cell)
    and lower_words(cell, :name).any(word => direction_of(word)?.is_negative_on(axis) == true)
}

// Whether a cell is units that have a direction, and only this axis's, as "°E/W" has a longitude's.
pub fn is_unit_of(axis: Axis, cell: Str) -> Bool {
  if not is_unit(cell) { return false }

  directions = lower_words(cell, :name).filter_map(word => direction_of(word))
  not directions.is_empty() and directions.all(direction => direction.axis == axis)
}

fn sides_of_word(word: Str, axis: Axis) -> Sides {
  direction = direction_of(word) else return :unsaid
  if not direction.has_south_or_west() { return :north_or_east }
  if direction.axis == axis { :south_or_west } else { :mixed }
}

pub spec fn ends_with_side_in_degrees(cell: Str, axis: Axis) -> Bool {
  last_word_after_degrees(cell) is some(word) and match axis {
    :latitude => word == "s" or word == "south" or word == "southern"
    :longitude => word == "w" or word == "west" or word == "western"
  }
}
