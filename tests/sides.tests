// South and west, when it's brackets or a heading that says so.

import ./outcomes { outcome, refuses }

test "a pair with compass words in brackets is refused" {
  expect refuses("37.7749, 122.4194 (west)", "37.7749, 122.4194")
  expect refuses("37.7749 N, 122.4194 [West]", "37.7749 N, 122.4194")
  expect refuses("17.5334, 149.5667 (south, west)", "17.5334, 149.5667")
}

test "brackets with other words say nothing about a pair" {
  expect outcome("37.7749, -122.4194 (south entrance)") == "37.7749°N, 122.4194°W (south entrance)"
}

test "a table whose heading says south and west is refused, up to a blank line" {
  top = "Site\tLat (°S)\tLon (°W)\nPapeete\t17.5334\t149.5667\n\n"
  expect outcome("{top}Home: 37.7749, -122.4194")
    == "{top}Home: 37.7749°N, 122.4194°W <refused 17.5334\t149.5667>"
}
