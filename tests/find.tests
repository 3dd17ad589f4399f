// What `find` makes of each notation, and the problem that it gives for each kind of bad pair.

import mapcoords { find }
import ./helpers/outcomes { meanings }

test "New York is found in every notation" {
  text = each(
    "40.7128 N, 74.0061 W",
    "N40.7128 W74.0061",
    "74.0061°W 40.7128°N",
    "40.7128n 74.0061w",
    "40,7128° N, 74,0061° W",
    "+40.7128N, -74.0061W",
    "40.7128N, \u{2212}74.0061 today",
    "-74.0061, 40.7128 N",
    "lng=-74.0061; lat=40.7128",
    "Latitude: 40.7128\r\nLongitude: -74.0061",
    "lat 40.7128, -74.0061",
    "40.7128 degrees north latitude and 74.0061 degrees west longitude",
    "40.7128° N., 74.0061° W.",
    `40°42'46"N 74°00'22"W`,
    "40º42''46'' N, 74˚0\u{2019}22\u{201d} W",
    "40Â°42â€²46â€³N 74Â°00â€²22â€³W",
    "40&deg;42&#39;46&quot;N 74&deg;00&#39;22&quot;W",
    "40:42:46N 74:00:22W",
    "40 42 46 N, 74 00 22 W",
    "N40 42 46 W74 00 22",
    "Lat: 40 42 46 N\nLon: 74 00 22 W",
    "lat 40 42 46, lon -74 00 22",
    "lat/long: 40.7128, -74.0061",
    "(lon, lat) = (-74.0061, 40.7128)",
    "LatLng(40.7128, -74.0061)",
    "Latitude and longitude 40.7128 -74.0061",
    "40.7128, -74.0061 (lat, lon)",
    "May 5, 2024 lat/lon 40.7128, -74.0061",
    `40d42'46"N 74d00'22"W`,
    `40* 42' 46" N, 74o 0' 22" W`,
    "a latitude of 40.7128 and longitude of -74.0061",
    "site 3 40.7128N 74.0061W",
    "N 40° 42 46 W 074° 00 22",
  )

  expect meanings("Meet at {text}.", each(none, :longitude_first)) == "40.7128, -74.0061"
}

test "range settles an order before the convention does" {
  expect meanings("-122.4194, 37.7749", each(none, :latitude_first)) == "37.7749, -122.4194"
}

test "a pair that works either way follows the convention, if there is one" {
  expect meanings("40.7128, -74.0060") == "ambiguous"
  expect meanings("40.7128, -74.0060", :latitude_first) == "40.7128, -74.0060"
  expect meanings("40.7128, -74.0060", :longitude_first) == "-74.0060, 40.7128"
}

fn refusal(text: Str) -> Text { meanings(text, :latitude_first) }

test refusal {
  "95°N, 74°W"                        => "out_of_range"
  "lat -122.4, lon 37.7"              => "out_of_range"
  "90.00000000000000000000001N 0.5E"  => "out_of_range"
  "40°75'N, 74°W"                     => "malformed"
  "4042.767N 07400.360W"              => "malformed"
  "-40.7°N, 74°W"                     => "conflicting_sign"
  "40°N, +74°W"                       => "conflicting_sign"
  "40°N, 74°S"                        => "conflicting_axes"
  "lat 74°W, lon 40°N"                => "conflicting_axes"
  "40.7128 N 74.0060"                 => "unclear_grouping"
  "40.7128, 74.0060 south entrance"   => "unclear_grouping"
  "Gate E 40.7128, -74.0060"          => "unclear_grouping"
  "40°25' N, 3°42' O"                 => "unclear_grouping"
  "It took long. 40.7128, -74.0060"   => "unclear_grouping"
  "depth 12.345, lat 40.7128"         => "unclear_grouping"
  "120.345, 13.456 s"                 => "unclear_grouping"
  "N 40° W 74° 12 people"             => "unclear_grouping"
  "20° 40.7128, -74.0060"             => "unclear_grouping"
  "40 42 46 N, 74.5 W"                => "unclear_grouping"
  "40 42 46 N 74 00 W"                => "unclear_grouping"
  "N 40.7 W 74 12 people"             => "unclear_grouping"
  "lat/lon: -122.4, 37.7"             => "out_of_range"
  "lat/lon: 74W 40N"                  => "conflicting_axes"
  "1.111, 2.222 lon/lat 3.333, 4.444" => "unclear_grouping | unclear_grouping"
  "40°25' N, 3°42' oeste"             => "unclear_grouping"
  "lat 40.4, lon 3.7° O"              => "unclear_grouping"
  "40.7128, 74.0060 (W)"              => "unclear_grouping"
  "33.8688, 151.2093 (S, E)"          => "unclear_grouping"
  "S: 33.8688, 151.2093"              => "unclear_grouping"
  "-N40.7 W74.0"                      => "unclear_grouping"
  "camp \u{2014}40.7128, 74.0060"     => "unclear_grouping"
  "120.50, 13.75"                     => "too_few_places"
  "20.5°, 21.3°"                      => "too_few_places"
  "go 3 north, 4 east"                => "too_few_places"
}

test "a caller who expects short pairs can have them" {
  [found] = find("51.5, -0.1", :latitude_first, 1) else panic("one pair")
  expect found.reading is :position(_, :latitude_first, :convention)
}

test "a find's offsets are in bytes, and cover its labels" {
  text = "Café: lat 48.85 N, lon 2.35 E!"
  expect find(text).map(found => text[found.start..found.end]) == ["lat 48.85 N, lon 2.35 E"]
}

test "a find says when the ranges settled its order" {
  [found] = find("-122.4194, 37.7749", each(none, :latitude_first)) else panic("one pair")
  expect found.reading is :position(_, :longitude_first, :range)
}

test "a pair with two problems is given the one that outranks the other" {
  (text, problem) = each(
    ("95.5, 200.5 (west)", "unclear_grouping"),
    ("lat_S,lon_W\n95.5N 10.5E", "out_of_range"),
    ("lat_S,lon_W\n120.5, 10.5", "unclear_grouping"),
    ("a_lat,a_lon\n120.5, 10.5", "too_few_places"),
    ("a_lat,a_lon\n120.500, 10.500", "unclear_grouping"),
  )

  expect meanings(text) == problem
}
