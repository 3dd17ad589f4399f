// Which numbers are an angle's degrees, minutes and seconds.

import ./helpers/outcomes { in_decimal, is_passed_over, outcome, refuses }

test "spaced minutes or seconds aren't taken for degrees when the other half has none" {
  expect refuses("40 42 N, 74.5 W", "42 N, 74.5 W")
  expect refuses("40 42 46.5 N, 74.5 W", "46.5 N, 74.5 W")
}

test "a number with a sign, a mark or three digits isn't the minutes of the one before" {
  expect outcome("lat 40 -33.5, lon 74") == "lat 40 -33.5, lon 74 <refused lat 40 -33.5, lon 74>"
  expect outcome("N 40 -33 W") == "40°N, 33°W"
  expect outcome("N 40 122 W") == "40°N, 122°W"
  expect outcome("N 40 33.5° W") == "40°N, 33.5°W"
}

test "decimals after a point, or before a mark, aren't the next angle's degrees" {
  expect is_passed_over(each("1.40 42 46 N, 74 00 22 W", "1,40° 42 46 N, 74 00 22 W"))
}

test "a d is no degree sign unless marked minutes follow" {
  expect is_passed_over("3d 20 N, 4d 10 W")
}

test "three digits after the minutes mark aren't seconds, even if they're under sixty" {
  expect refuses("N 48°51'050 E 2°17'030", "N 48°51'050 E 2°17'030")
}

test "three or more decimals with a mark in place of their point are never read as a field" {
  layout = each("N 48°51'# E 2°17'#", "48°#N 2°#E", "lat 48:51:#, lon 2:17:#", "48°#'00N 2°#'00E")
  for width in 3..=5 {
    for decimals in 0..1000 {
      text = layout.replace("#", decimals.zero_pad(width))
      expect refuses(text, text)
    }
  }
}

test "minutes aren't taken for degrees when their own degrees can't be read" {
  expect in_decimal("39-40° 07.656 S, 74.5 W") == "39-40° 07.656 S, 74.5 W"
  expect in_decimal("20-21° 33°54'S, 74°06'W") == "20-21° 33.90°S, 74.10°W"
}
