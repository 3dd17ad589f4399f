// Pairs that only a comma parts from a digit.

import ./outcomes { outcome, refuses }

test "each numbered row is left alone and listed" {
  text = "id,lat,lon\n1,40.7128,-74.0060\nWP2,48.8584,2.2945\n2024-05-01,35.6762,139.6503"
  expect outcome(text, each(none, :latitude_first))
    == "{text} <refused 40.7128,-74.0060> <refused 48.8584,2.2945> <refused 35.6762,139.6503>"
}

test "so is a row with minutes and seconds" {
  expect refuses("1,40 42 46 N,74 00 22 W", "40 42 46 N,74 00 22 W")
  expect refuses("12:30,40°42'N,74°00'W", "40°42'N,74°00'W")
}

test "what wouldn't be a pair anyway isn't listed" {
  text = each(
    "It cost 1,250.750, 13.750",
    "1,150.750, 113.750",
    "1,234,567 and 1,234.56",
    "1,40,74",
    "1,1.5, 2.5, 3.5, 4.5",
    "https://maps.example/1,40.7128,-74.0060",
    "maps.example/1,40.7128,-74.0060",
    `{"row": [1,40.7128,-74.0060]}`,
  )

  expect outcome(text, :latitude_first) == text
}

test "a decimal comma is still read" {
  expect outcome("lat 48,8584 lon 2,2945") == "lat 48.8584°N lon 2.2945°E"
  expect outcome("1,40N,74W") == "1.40°N, 74°W"
  expect outcome("40:42,5N 74:00,5W") == "40.708°N, 74.008°W"
  expect outcome("1,5 40 42 N 74 00 W") == "1,5 40.70°N, 74.00°W"
}

test "a number with a comma in it doesn't hide the pair after it" {
  expect refuses("1,250.50\t120.50\t13.75", "120.50\t13.75")
  expect outcome("1,250.50 40.7N 74.0W") == "1,250.50 40.7°N, 74.0°W"
}

test "a row's first number isn't passed over to pair the next two" {
  expect refuses("1,40.7128, -74.0060, 12.500", "40.7128, -74.0060, 12.500", :latitude_first)
}
