// Lists of positions whose lines end inside a pair.

import mapcoords { Angle, Order, find }
import ./helpers/outcomes { is_unclear, meanings, outcome }
import ./helpers/wrapping { wrapped }

test "each line that starts and ends inside a pair is refused" {
  text = "Marks: 37.7749,\n-122.4194; 34.0522,\n-118.2437; 47.6062,\n-122.3321"
  expect outcome(text) == "{text} <refused -122.4194; 34.0522> <refused -118.2437; 47.6062>"
  expect is_unclear("Marks: 41°30'N\n73°00'W, 42°10'N\n72°15'W", "73°00'W, 42°10'N")
}

test "so is every pair on such a line, and one on two lines" {
  text = "1N\n2W, 3N 4W, 5N\n6W"
  expect outcome(text) == "{text} <refused 2W, 3N> <refused 4W, 5N>"

  narrow = "1N 2W, 3N\n4W,\n5N\n6W, 7N 8W"
  expect outcome(narrow) == "{narrow} <refused 1N 2W, 3N> <refused 4W,\n5N> <refused 6W, 7N 8W>"
}

test "it needn't go on, if the angle above could be a pair with its first number" {
  pair = "34.0522, -118.2437"
  expect is_unclear("{each("37.7749,", "Depth 12.5,")}\n{pair}", pair)
  expect is_unclear("9W\n1N 2W", "1N 2W")
}

test "if it couldn't on two lines, a later line has to end the last pair" {
  text = "Marks: 37.7749\n-122.4194, 34.0522\n-118.2437, 47.6062\n-122.3321"
  expect outcome(text) == "{text} <refused -122.4194, 34.0522> <refused -118.2437, 47.6062>"
  expect outcome("Scale 0.500\n37.7749, -122.4194\n34.0522, -118.2437")
    == "Scale 0.500\n37.7749°N, 122.4194°W\n34.0522°N, 118.2437°W"
}

test "whole pairs on each line, and one pair on two lines, are still read" {
  expect outcome("37.7749, -122.4194,\n34.0522, -118.2437")
    == "37.7749°N, 122.4194°W,\n34.0522°N, 118.2437°W"
  expect outcome("Marks: 37.7749,\n-122.4194") == "Marks: 37.7749°N,\n122.4194°W"
  expect outcome("Scale 0.5\n37.7749,\n-122.4194") == "Scale 0.5\n37.7749°N,\n122.4194°W"
}

test "so are rows that end with a height, and a line below one that's back in step" {
  rows = each("@ 10.5\n@ 12.5", "@, 10.500,\n@, 12.500,", "@ 10.5\n@\n@ 12.5", "@ alt 9.5\n@ 9.5")
  expect outcome(rows.replace("@", "1N 2W")) == rows.replace("@", "1°N, 2°W")
  expect outcome("1N\n2W, 3N 4W\n5N 6W") == "1N\n2W, 3N 4W\n5°N, 6°W <refused 2W, 3N 4W>"
}

test "nothing is left over if it's no coordinate, is on the same axis, or isn't at the line's end" {
  top = each("May 5,\n", "1234.5,\n", "9N\n", "9W\n\n", "9W and so on\n", "(9W)\n")
  expect outcome("{top}1N 2W") == "{top}1°N, 2°W"
  expect outcome("150.500,\n-122.4194, 37.7749") == "150.500,\n37.7749°N, 122.4194°W"
}

test "such a pair keeps a problem of its own" {
  expect find("37.77,\n-122.41; 34.05,\n-118.24", each(Order.all))[0].reading
    == :refused(:too_few_places)

  // With no convention, a short pair that works either way has none.
  text = "48.85,\n2.29; 51.50,\n-0.12"
  expect find(text)[0].reading == :refused(:unclear_grouping)
  expect find(text, :latitude_first)[0].reading == :refused(:too_few_places)
}

// A line may be wrapped at each ~. The # is a number that tells the places apart.
table Notation | latitude: Str | longitude: Str {
  plain        | "1#.7749"     | "-12#.4194"
  either_way   | "1#.7749"     | "2#.4194"
  short        | "1#.5"        | "12#.25"
  minutes      | "1#°30'"      | "-2#°15'"
  lettered     | "1#°30'N"     | "7#°00'W"
  letter_first | "S 1#.5"      | "E 7#.5"
  one_letter   | "1#.7749"     | "12#.4194W"
  spaced       | "1# 42 46 N"  | "7# 00 22 W"
  labeled      | "lat 1#.77"   | "lon -2#.41"
}

table Link  | text: Str {
  comma     | ",~"
  space     | "~"
  semicolon | ";~"
  slash     | "~/~"
  and_word  | "~and~"
}

data Place { notation: Notation, is_reversed: Bool }

type Places = List<Place> where it.size <= 9

fn Place.text(self, number: Int, link: Link) -> Text {
  halves = [@notation.latitude, @notation.longitude].map(half => half.replace("#", "{number}"))
  (if @is_reversed { halves.reversed() } else { halves }).join(link.text)
}

// The digit that stood for # in an angle.
fn place_of(angle: Angle) -> Int {
  (angle.to_degrees()?.abs().floor().to_int() else panic("it's in range")) % 10
}

test "wherever a list is wrapped, no position is made from halves of two" (
  places: Places,
  is_mixed: Bool,
  wraps: u64,
) {
  line_break = each("\n", "\r\n", "\n> ")
  for inner in Link.all {
    for outer in Link.all {
      // Some mixtures are misread on one line too. A plain number may be a lettered pair's height,
      // or after only a space, the seconds of the angle before it.
      mixes = is_mixed and outer != :space and places.all(place => place.notation != :one_letter)
      texts = List.filled_by(places.size, at => places[if mixes { at } else { 0 }].text(at, inner))
      text = wrapped("Marks: {texts.join(outer.text)}", line_break, wraps)
      for found in find(text, :latitude_first) {
        :position(position, _, _) = found.reading else continue
        expect (text, place_of(position.latitude)) == (text, place_of(position.longitude))
      }
    }
  }
}

test "a number before other words doesn't keep a pair from spanning two lines" {
  expect outcome("3.5 then 40.7N\n74.0W") == "3.5 then 40.7°N\n74.0°W"
}

test "a list is wrapped alike by each kind of line break, and ends at a blank line" {
  list = "Marks: 37.7749,~-122.4194; 34.0522,~-118.2437~~".replace("~", each("\r", "\r\r\n"))
  expect outcome("{list}1N 2W") == "{list}1°N, 2°W <refused -122.4194; 34.0522>"
  expect meanings("{list}1N 2W") == "unclear_grouping | 1, -2"
}

test "a later line with a comma before each letter counts as starting with a lone angle" {
  top = "0.5\n37.7749, -122.4194\n"
  expect meanings("{top}37.7749,N,122.4194,W") == "unclear_grouping | unclear_grouping"
  expect meanings("{top}37.7749 N,122.4194 W") == "37.7749, -122.4194 | 37.7749, -122.4194"
}
