// Compass words in brackets beside a pair.

import mapcoords { Order, Style }
import ../helpers/outcomes { outcome, refuses }
import ../helpers/south_west { Brackets, NorthEast }

test "a pair with compass words in brackets is refused" {
  expect refuses("37.7749, 122.4194 (west)", "37.7749, 122.4194")
  expect refuses("37.7749 N, 122.4194 [West]", "37.7749 N, 122.4194")
  expect refuses("17.5334, 149.5667 (south, west)", "17.5334, 149.5667")
}

test "brackets with other words say nothing about a pair" {
  expect outcome("37.7749, -122.4194 (south entrance)") == "37.7749°N, 122.4194°W (south entrance)"
}

test "no pair is rewritten beside brackets that say south or west" (
  sample: NorthEast,
  brackets: Brackets,
  style: Style,
  convention: Order?,
) {
  layout = each(
    "@ #",
    "@#",
    "At @\t# today",
    "(@) #",
    "[[@]] #",
    "@, #",
    "@ - #",
    "# @",
    "Camp #: @",
    "#: [@]",
    "lat/lon: @ #",
    "@ (lat, lon) #",
    "# lat/lon: @",
  )

  text = layout.replace("@", sample.text).replace("#", brackets.text())
  expect refuses(text, sample.text, convention, style)
}

test "any compass words in brackets get a pair refused, even if its letters agree" {
  pair = each("37.7749, -122.4194", "37.7749 N, 122.4194 W", "lat 37.7749, lon -122.4194")
  expect refuses("{pair} {each("(north)", "(west)", "(N, W)")}", pair)
}

test "brackets that only look like a direction are passed over" {
  top = each("Location(s): ", "Pier (west),", "(and) ", "(west 2) ", "(Westminster) ", "(west)\n")
  expect outcome("{top}37.7749, -122.4194") == "{top}37.7749°N, 122.4194°W"
}
