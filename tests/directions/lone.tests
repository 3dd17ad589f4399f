// A compass letter or word on just one number of a pair.

import mapcoords { Order, find }
import ../helpers/outcomes { is_unclear, meanings, outcome }

test "a labeled pair is refused if its one direction may be part of the sentence" {
  (pair, rest) = each(
    ("Lat: -31.9523 Lon: 115.8613 West", " Perth"),
    ("Lat: 40.7128 Lon: -74.0060 West", " Village"),
    ("lat 48.8584, lon 2.2945 w", "/ Sam"),
    ("lon 2.2945, lat 48.8584 south", " of the river"),
    ("lat -31.9523, 115.8613 West", " Perth"),
  )

  expect is_unclear("{pair}{rest}", pair)
}

test "so is one whose direction may end the words before it" {
  pair = "West 2.2945 lon, 48.8584 lat"
  expect is_unclear("Key {pair}", pair)
}

test outcome {
  "lat 37.7749, lon 122.4194 W, at dawn"   => "lat 37.7749°N, lon 122.4194°W, at dawn"
  "lat 37.7749 N, lon 122.4194 W at dawn"  => "lat 37.7749°N, lon 122.4194°W at dawn"
  "lat 33.8688 S lon 151.2093"             => "lat 33.8688°S lon 151.2093°E"
  "lat 37.7749, lon 122.4194W at dawn"     => "lat 37.7749°N, lon 122.4194°W at dawn"
  "lat 37, lon 122 W"                      => "lat 37°N, lon 122°W"
  "lat 33.8688 S, 151.2093 at dawn"        => "lat 33.8688°S, 151.2093°E at dawn"
  "lat 33 s, lon 151 at dawn"              => "lat 33°S, lon 151°E at dawn"
  "at lat S 33.8688, lon 151.2093"         => "at lat 33.8688°S, lon 151.2093°E"
  "37.7 lat, 122.4 west longitude at dawn" => "37.7°N lat, 122.4°W longitude at dawn"
}

test "such a pair keeps a problem of its own" {
  expect find("lat 31.9523, lon 115.8613 South Perth")[0].reading == :refused(:conflicting_axes)
}

// A and B are the numbers, and < and > are their labels.
table Layout  | text: Str {
  bare        | "A, B"
  labels      | "<: A >: B"
  first_label | "< A, B"
  after       | "A <, B >"
  two_lines   | "< A\n> B"
  heading     | "</>: A, B"
}

table Word | text: Str {
  north    | "north"
  south    | "South"
  east     | "East"
  west     | "west"
  capital  | "W"
  small    | "s"
}

test "however a pair is labeled, the words of the sentence around it are kept" (
  order: Order,
  convention: Order?,
  is_signed: Bool,
) {
  (one, other) = if order == :latitude_first { ("lat", "lon") } else { ("lon", "lat") }
  sign = if is_signed { "-" } else { "" }
  for layout in Layout.all {
    numbers = layout.text.replace("A", "{sign}31.9523").replace("B", "{sign}15.8613")
    pair = numbers.replace("<", one).replace(">", other)
    for word in Word.all {
      (before, after) = ("Key {word.text} ", " {word.text} Perth")
      expect outcome("{before}{pair}", convention).starts_with(before)
      expect outcome("{pair}{after}", convention).contains(after)
    }
  }
}

test "with no labels, a letter that touches its number needs more to be trusted" {
  expect is_unclear("40.7128, 74.0060W today", "40.7128, 74.0060W")
  expect is_unclear("40.7128, 74.0060w", "40.7128, 74.0060w")
  expect outcome("-40.7128, 74.0060W today") == "40.7128°S, 74.0060°W today"
  expect outcome("lat 40.7128, lon 74.0060w") == "lat 40.7128°N, lon 74.0060°W"
}

test "a doubt about a pair's only clue outranks its other problems, unlike one among labels" {
  expect meanings("95.5, 200.5 west today") == "unclear_grouping"
  expect meanings("lat 95.5, lon 200.5 west today") == "out_of_range"
}
