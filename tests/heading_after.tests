// A heading in brackets right after a pair.

import ./outcomes { outcome, refuses }

fn with_latitude_first(text: Str) -> Text { outcome(text, :latitude_first) }

test "it covers the pair, though a colon or the like follows" {
  rest = each(
    "(lon, lat) was the tower",
    "(lon, lat) is the tower",
    "(lon, lat): the tower",
    "(lon, lat of the tower)",
    "(lon, lat) is 300 to 330 m high",
  )

  expect with_latitude_first("2.2945, 48.8584 {rest}") == "2.2945°E, 48.8584°N {rest}"
}

test "if another pair comes straight after, both are refused" {
  text = "2.2945, 48.8584 (lon, lat): 2.3000, 48.9000"
  expect with_latitude_first(text) == "{text} <refused 2.2945, 48.8584> <refused 2.3000, 48.9000>"
}

test "with a colon, it still gives its order to the lines below" {
  expect with_latitude_first("1.5, 2.5 (lon, lat):\n3.5, 4.5")
    == "1.5°E, 2.5°N (lon, lat):\n3.5°E, 4.5°N"
  expect with_latitude_first("1.5, 2.5 (lon, lat) is it\nB 3.333, 4.444")
    == "1.5°E, 2.5°N (lon, lat) is it\nB 3.333, 4.444 <refused 3.333, 4.444>"
}

test "its notes of south or west count for the pair" {
  heading = each("(lon (°W), lat)", "(lon, lat) (°W, °N)")
  expect refuses("122.4194, 37.7749 {heading}: the pier", "122.4194, 37.7749")
}

test "a pair between two headings that disagree is refused" {
  expect refuses("lat/lon\n2.2945, 48.8584 (lon, lat)", "2.2945, 48.8584")
}

test "a heading that plainly opens the next pair is still only that pair's" {
  expect outcome("(lat, lon): 1.5, 2.5; (lon, lat): 3.5, 4.5")
    == "(lat, lon): 1.5°N, 2.5°E; (lon, lat): 3.5°E, 4.5°N"
  expect outcome("lat/lon: 1.5, 2.5 (lon/lat: 2.5, 1.5)")
    == "lat/lon: 1.5°N, 2.5°E (lon/lat: 2.5°E, 1.5°N)"
  expect outcome("1.5 to 2.5 (lon, lat): 3.5, 4.5") == "1.5 to 2.5 (lon, lat): 3.5°E, 4.5°N"
  expect outcome("1.5\n2.5 (lon, lat): 3.5, 4.5") == "1.5\n2.5 (lon, lat): 3.5°E, 4.5°N"
}
