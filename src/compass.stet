// The compass letters and words. Each is looked up in lower case.

import ./position { Axis }
import ./word_splitting { Wording, lower_words }

// A corner, such as northwest, is on neither axis.
pub table Direction | axis: Axis? | has_south: Bool | has_west: Bool {
  north             | :latitude   | false           | false
  south             | :latitude   | true            | false
  east              | :longitude  | false           | false
  west              | :longitude  | false           | true
  northeast         | none        | false           | false
  northwest         | none        | false           | true
  southeast         | none        | true            | false
  southwest         | none        | true            | true
}

pub fn Direction.has_south_or_west(self) -> Bool { @has_south or @has_west }

// Whether it has a latitude's south or a longitude's west, even as half of a corner.
pub fn Direction.is_negative_on(self, axis: Axis) -> Bool {
  if axis == :latitude { @has_south } else { @has_west }
}

// Only these can belong to a number.
pub table plain_direction(word: Str) -> Direction? {
  "n" or "north" => :north
  "s" or "south" => :south
  "e" or "east"  => :east
  "w" or "west"  => :west
  else           => none
}

// These count too in brackets, names and units.
table other_direction(word: Str) -> Direction? {
  "northern"          => :north
  "southern"          => :south
  "eastern"           => :east
  "western"           => :west
  "ne" or "northeast" => :northeast
  "nw" or "northwest" => :northwest
  "se" or "southeast" => :southeast
  "sw" or "southwest" => :southwest
  else                => none
}

pub fn direction_of(word: Str) -> Direction? { plain_direction(word) else other_direction(word) }

pub fn is_south_or_west(word: Str) -> Bool { direction_of(word)?.has_south_or_west() == true }

pub fn says_south_or_west(text: Str, wording: Wording) -> Bool {
  lower_words(text, wording).any(word => is_south_or_west(word))
}

const southwest_letters = ascii_set("swSW")

// Rules out most text before it's parted into words.
pub fn may_say_south_or_west(text: Str) -> Bool {
  text.bytes.find_in(southwest_letters) is not none
}
