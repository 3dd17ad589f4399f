// Which labels make a heading, and which brackets are its notes.

import ../helpers/outcomes { gives_no_order, outcome, with_latitude_first }

test with_latitude_first {
  "lon;lat\n2.2945;48.8584"                => "lon;lat\n2.2945°E;48.8584°N"
  "Lon (°E), Lat (°N)\n2.2945, 48.8584"    => "Lon (°E), Lat (°N)\n2.2945°E, 48.8584°N"
  "lon/lat (WGS84): -74.0060, 40.7128"     => "lon/lat (WGS84): 74.0060°W, 40.7128°N"
  "lon,lat\n2.2945; 48.8584"               => "lon,lat\n2.2945°E; 48.8584°N"
  "2.2945;48.8584 (lon, lat)"              => "2.2945°E;48.8584°N (lon, lat)"
  "name;lon;lat\nSydney;151.2093;-33.8688" => "name;lon;lat\nSydney;151.2093°E;33.8688°S"
}

test "brackets that hold a pair or a heading aren't a note" {
  expect with_latitude_first("lon/lat (-74, 40)") == "lon/lat (74°W, 40°N)"
  expect with_latitude_first("lon/lat (camp 74W and 40N)") == "lon/lat (camp 74°W, 40°N)"
  expect with_latitude_first("lat/lon (lon, lat): 1.5, 2.5") == "lat/lon (lon, lat): 1.5°E, 2.5°N"
}

test "limits in brackets are a note" {
  top = "Lon [-180, 180], Lat [-90, 90]\n"
  expect with_latitude_first("{top}1.5, 2.5") == "{top}1.5°E, 2.5°N"
}

test "labels with their own values aren't a heading" {
  top = "Lon (-74.0060), Lat (40.7128 N)\n"
  expect outcome("{top}1.111, 2.222") == "{top}1.111, 2.222 <ambiguous 1.111, 2.222>"

  // No pair is found on their line, so they're still its column names.
  expect with_latitude_first("{top}1.111, 2.222") == "{top}1.111, 2.222 <refused 1.111, 2.222>"
  expect outcome("40.7 N latitude; longitude 74.0 W") == "40.7°N latitude; longitude 74.0°W"
}

test "a clause that ends in long doesn't take the next one's label" {
  top = each("It was long; ", "It was long (3 hours), ")
  expect outcome("{top}lat 40.7, lon -74.0") == "{top}lat 40.7°N, lon 74.0°W"
  expect outcome("{top}latitude and longitude: 40.7, -74.0")
    == "{top}latitude and longitude: 40.7°N, 74.0°W"
}

test "a number after a heading doesn't take its second label" {
  text = "lon;lat of 3 sites\nParis;2.2945;48.8584"
  expect with_latitude_first(text) == "{text} <refused 2.2945;48.8584>"
}

test "two labels of one axis aren't a heading" {
  expect gives_no_order(each("lat/lat: ", "lon,lng\n"))
}

test "the first two of three labels are the heading" {
  top = each("Lon; Lat, Lon\n", "long;lat;lon\n")
  expect outcome("{top}2.2945, 48.8584") == "{top}2.2945°E, 48.8584°N"
}

test "a heading keeps its second label though figures are on both sides" {
  expect outcome("12 lon;lat 2.5, 48.5") == "12 lon;lat 2.5°E, 48.5°N"
}

test "a note may hold a number that isn't a label's value" {
  top = each("Lon (to 0.001), Lat\n", "Lon (0.5 accuracy class), Lat\n", "lon/lat (0.5 grid): ")
  expect outcome("{top}2.2945, 48.8584") == "{top}2.2945°E, 48.8584°N"
}
