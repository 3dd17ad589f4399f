// Texts in which one small check is all that keeps a pair from being misread or missed.

import ./helpers/outcomes { outcome, refuses }

fn is_passed_over(text: Str) -> Bool { outcome(text, :latitude_first) == text }

fn is_ambiguous(top: Str) -> Bool {
  outcome("{top}2.2945, 48.8584") == "{top}2.2945, 48.8584 <ambiguous 2.2945, 48.8584>"
}

test "spaced minutes or seconds aren't taken for degrees when the other half has none" {
  expect refuses("40 42 N, 74.5 W", "42 N, 74.5 W")
  expect refuses("40 42 46.5 N, 74.5 W", "46.5 N, 74.5 W")
}

test "a number with a sign, a mark or three digits isn't the minutes of the one before" {
  expect outcome("lat 40 -33.5, lon 74") == "lat 40 -33.5, lon 74 <refused lat 40 -33.5, lon 74>"
  expect outcome("N 40 -33 W") == "40°N, 33°W"
  expect outcome("N 40 122 W") == "40°N, 122°W"
  expect outcome("N 40 33.5° W") == "40°N, 33.5°W"
}

test "decimals after a point, or before a mark, aren't the next angle's degrees" {
  expect is_passed_over(each("1.40 42 46 N, 74 00 22 W", "1,40° 42 46 N, 74 00 22 W"))
}

test "a stray letter or figure at the end of a chain doesn't shift the others" {
  expect outcome("Gate E 40.7 north 74.0 west") == "Gate E 40.7°N, 74.0°W"
  expect outcome("5° N 40°42' W 74°00'") == "5° 40.70°N, 74.00°W"
}

test "a small letter doesn't belong to the number after it" {
  expect refuses("n 40.7 w 74.0", "40.7 w 74.0")
}

test "a d is no degree sign unless marked minutes follow" {
  expect is_passed_over("3d 20 N, 4d 10 W")
}

test "one word is enough to stop a heading from giving an order" {
  expect is_ambiguous("lon/lat Paris ")
}

test "two labels of one axis aren't a heading" {
  expect is_ambiguous(each("lat/lat: ", "lon,lng\n"))
}

test "the first two of three labels are the heading" {
  top = each("Lon; Lat, Lon\n", "long;lat;lon\n")
  expect outcome("{top}2.2945, 48.8584") == "{top}2.2945°E, 48.8584°N"
}

test "a heading keeps its second label though figures are on both sides" {
  expect outcome("12 lon;lat 2.5, 48.5") == "12 lon;lat 2.5°E, 48.5°N"
}

test "a note may hold a number that isn't a label's value" {
  top = each("Lon (to 0.001), Lat\n", "Lon (0.5 accuracy class), Lat\n", "lon/lat (0.5 grid): ")
  expect outcome("{top}2.2945, 48.8584") == "{top}2.2945°E, 48.8584°N"
}

test "a heading in brackets keeps the pair before it unless a pair comes straight after" {
  top = "1.5°E, 2.5°N (lon, lat): "
  expect outcome("1.5, 2.5 (lon, lat): 3.5 to 4.5") == "{top}3.5 to 4.5"
  expect outcome("1.5, 2.5 (lon, lat): - 3.5, 4.5") == "{top}- 3.5°E, 4.5°N"
}

test "a note of west reaches a pair that began on the line before" {
  expect refuses("37.7749,\n122.4194 (lat, lon (°W))", "37.7749,\n122.4194")
}

test "one label of its own frees a pair from a heading's south" {
  top = "Lat (°S), Lon\nParis: "
  expect outcome("{top}lat 48.5, 2.500") == "{top}lat 48.5°N, 2.500°E"
}

test "a number before other words doesn't keep a pair from spanning two lines" {
  expect outcome("3.5 then 40.7N\n74.0W") == "3.5 then 40.7°N\n74.0°W"
}

test "a lettered number after a digit and a comma still makes a crowd" {
  expect refuses("1,250.5E 40.7N 74.0W", "250.5E 40.7N 74.0W")
}

test "a number with a unit isn't a coordinate, but one before a longer word is" {
  expect is_passed_over("120.345, 13.456 {each("%", "€", "ft", "miles", "kg")}")
  expect outcome("120.345, 13.456 mañana") == "13.456°N, 120.345°E mañana"
}

test "an exponent or a code has no compass letter in it" {
  expect is_passed_over(each("1.234E5, 40.7N", "40.7N, 1.234E5", "12N40.7 W74.0"))
}

test "a name with a full stop in it isn't a link" {
  name = each("St.Kilda", "v1.2/a")
  expect outcome("{name},-37.8678,144.9740") == "{name},37.8678°S, 144.9740°E"
}

test "a key ends at its colon" {
  expect outcome(`"camp"x: [-122.4194, 37.7749]`) == `"camp"x: [37.7749°N, 122.4194°W]`
}

test "an inch mark or an escaped quote doesn't open a string that hides an array" {
  json = each(`6" {":a": [1.111, 2.222], ":b": 1}`, `\" {":": [1.111, 2.222], ":b": 1}`)
  expect is_passed_over(json)
}

test "three digits after the minutes mark aren't seconds, even if they're under sixty" {
  expect refuses("N 48°51'050 E 2°17'030", "N 48°51'050 E 2°17'030")
}

test "three or more decimals with a mark in place of their point are never read as a field" {
  layout = each("N 48°51'# E 2°17'#", "48°#N 2°#E", "lat 48:51:#, lon 2:17:#", "48°#'00N 2°#'00E")
  for width in 3..=5 {
    for decimals in 0..1000 {
      text = layout.replace("#", decimals.zero_pad(width))
      expect refuses(text, text)
    }
  }
}
