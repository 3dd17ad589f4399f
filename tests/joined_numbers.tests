// A pair whose numbers could join what's beside them once it's rewritten.

import mapcoords { Style, rewrite }
import ./helpers/outcomes { in_decimal }

test "a pair isn't rewritten where it would run into what's before it" {
  text = each("74°00'-40.7128,0.500", "17,N40.7 W74.0", "camp\u{2014}N40.7 W74.0")
  result = rewrite(text, :decimal_degrees, :latitude_first)
  expect result.text == text and result.refused.size == 1
}

test "nor where its numbers would join the digits or the point beside it" {
  text = each(
    "lat 40.7N, lon 74W,5 people",
    "74W 40.7N,5 people",
    "5°N 74°W.12",
    "lat 5N, lon 74W:12",
    "(see the map).N 5 W 74",
  )
  result = rewrite(text, :signed(:longitude_first))
  expect result.text == text and result.refused.size == 1
}

test "a bracket parts a pair from the number before it" {
  expect in_decimal("A1(E151.2 S33.9)") == "A1(33.9°S, 151.2°E)"
}

test "an ellipsis or a comma that can't be a decimal point doesn't stop a pair" {
  expect in_decimal("...N 5 W 74") == "...5°N, 74°W"
  expect in_decimal("40.7N,74°30'W,12") == "40.7°N, 74.50°W,12"
  expect in_decimal("40N,74W, 12") == "40°N, 74°W, 12"
}

// The numbers that a reader sees, each with any decimal point or decimal comma.
fn numbers_in(text: Str) -> List<Text> {
  digits = ascii_set("0123456789")
  var numbers = List<Text>(), at = 0
  while text.bytes[at..].find_in(digits) is some(distance) {
    first = at + distance
    has_bare_point = text.get(first - 1) == '.' and text.get(first - 2) != '.'
    at = text.bytes.skip(first, digits)
    if text.get(at) is some('.' | ',') and text.get(at + 1) is some('0'..='9') {
      at = text.bytes.skip(at + 1, digits)
    }

    numbers.push(text[first - Int(has_bare_point)..at])
  }

  numbers
}

fn keeps_numbers(text: Str, part: Str) -> Bool {
  numbers_in(part).all(number => numbers_in(text).has(number))
}

test "no number in a rewritten pair joins one outside it" (style: Style) {
  pair = each("N 5 W 74", "5N 74W", "74W 5.5N", "W 74.5 N 5", "5°30'N 74°W", "lat 5N, lon 74W")
  alone = rewrite(pair, style).text
  joints = ["", " ", ".", "...", ",", ", ", ";", ":", "/", "-", ")", "(", "'"]
  for joint in joints {
    for neighbor in ["", "camp", "(camp)", "12", "1.5"] {
      for (before, after) in [("{neighbor}{joint}", Text("")), (Text(""), "{joint}{neighbor}")] {
        // "12." and "5N" are one number to begin with.
        text = "{before}{pair}{after}"
        if not keeps_numbers(text, pair) { continue }

        result = rewrite(text, style).text
        if result == "{before}{alone}{after}" {
          expect (result, keeps_numbers(result, alone)) == (result, true)
        }
      }
    }
  }
}
