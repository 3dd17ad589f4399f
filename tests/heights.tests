// A latitude, a longitude and a height, right after a heading.

import ./outcomes { outcome, refuses }

test "a whole number and two decimals after a heading are refused together" {
  expect refuses("lat/lon: 37, 22.4194, 10.5", "37, 22.4194, 10.5")
}

test "a height with a unit leaves the pair before it" {
  expect outcome("lat/lon: 37, 22.4194, 10.5 m") == "lat/lon: 37°N, 22.4194°E, 10.5 m"
}
