// A latitude, a longitude and a height, right after a heading.

import mapcoords { Order, Style }
import ../helpers/outcomes { outcome, refuses }

test "a whole number and two decimals after a heading are refused together" {
  expect refuses("lat/lon: 37, 22.4194, 10.5", "37, 22.4194, 10.5")
}

test "so are three with bare commas, though the last two couldn't be a pair" {
  expect refuses("lat/lon: 37,122.4194,110.5", "37,122.4194,110.5")
}

test "a height with a unit leaves the pair before it" {
  expect outcome("lat/lon: 37, 22.4194, 10.5 m") == "lat/lon: 37°N, 22.4194°E, 10.5 m"
}

table Between | text: Str {
  comma       | ", "
  bare_comma  | ","
  semicolon   | ";"
  space       | " "
  tab         | "\t"
  slash       | " / "
}

test "three numbers after a heading are refused whether or not the first has decimals" (
  degrees: i8,
  between: Between,
  style: Style,
  convention: Order?,
) {
  layout = each("lat/lon: @", "At lon, lat @ today", "LatLng(@)", "(lat, lon) = [@], 12")
  (mark, rest) = each(("", ["22.4194", "10.5"]), ("", ["-122.4", "-0.25"]), ("°", ["2.5°", "9.5"]))
  for decimals in ["", ".0"] {
    numbers = "{degrees}{decimals}{mark}{between.text}{rest.join(between.text)}"
    expect refuses(layout.replace("@", numbers), numbers, convention, style)
  }
}

test "a whole number is still ignored if something sets it apart from the pair" {
  top = each("lat/lon: 3 ", "lat/lon: 3; ", "lat/lon of site 3, ", "lat/lon\n3, ")
  expect outcome("{top}22.4194, 110.500") == "{top}22.4194°N, 110.500°E"

  pair = each("22.5N, 10.5E", "22.5, 10.5E", "22°30', 10.5")
  expect outcome("lat/lon: 3, {pair}").ends_with("°N, 10.5°E")
}
