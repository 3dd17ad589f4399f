// Tabs in ordinary text, which part a row's cells.

import mapcoords { find }
import ./helpers/outcomes { is_unclear, outcome }

test "a pair is refused if an angle takes in something from beyond a tab" {
  (layout, pair) = each(
    ("lat\tlon\twind\tkn\n@\t12", "52.5200\t13.4050\tW"),
    ("site\tlat\tlon\n@", "South\t35.6762\t139.6503"),
    ("@\t520", "33.8688\tS\t70.6693\tW"),
    ("@", "40\t42\t46\tN\t74\t00\t22\tW"),
    ("@", "40°\t42'N, 74°00'W"),
    ("@", "40.7\tdeg N, 74.0 deg W"),
  )

  expect is_unclear(layout.replace("@", pair), pair)
}

test "a tab may come between the two angles, or after a label" {
  expect outcome("Pier\t33.8688 S\t70.6693 W\t520") == "Pier\t33.8688°S\t70.6693°W\t520"
  expect outcome("lat\t40.7128\tlon\t-74.0060") == "lat\t40.7128°N\tlon\t74.0060°W"
}

test "such a pair keeps a problem of its own" {
  expect find("95.5\tS\t70.5\tW")[0].reading == :refused(:out_of_range)
}
