// South and west, when it's brackets, a heading or a column's name that says so.

import mapcoords { Order, Style }
import ../helpers/outcomes { outcome, refuses }
import ../helpers/south_west { Brackets, NorthEast, SouthOrWest }

test "a pair with compass words in brackets is refused" {
  expect refuses("37.7749, 122.4194 (west)", "37.7749, 122.4194")
  expect refuses("37.7749 N, 122.4194 [West]", "37.7749 N, 122.4194")
  expect refuses("17.5334, 149.5667 (south, west)", "17.5334, 149.5667")
}

test "brackets with other words say nothing about a pair" {
  expect outcome("37.7749, -122.4194 (south entrance)") == "37.7749°N, 122.4194°W (south entrance)"
}

test "a table whose heading says south and west is refused, up to a blank line" {
  top = "Site\tLat (°S)\tLon (°W)\nPapeete\t17.5334\t149.5667\n\n"
  expect outcome("{top}Home: 37.7749, -122.4194")
    == "{top}Home: 37.7749°N, 122.4194°W <refused 17.5334\t149.5667>"
}

test "no pair is rewritten beside brackets that say south or west" (
  sample: NorthEast,
  brackets: Brackets,
  style: Style,
  convention: Order?,
) {
  layout = each(
    "@ #",
    "@#",
    "At @\t# today",
    "(@) #",
    "[[@]] #",
    "@, #",
    "@ - #",
    "# @",
    "Camp #: @",
    "#: [@]",
    "lat/lon: @ #",
    "@ (lat, lon) #",
    "# lat/lon: @",
  )

  text = layout.replace("@", sample.text).replace("#", brackets.text())
  expect refuses(text, sample.text, convention, style)
}

test "no unlabeled pair is rewritten under a heading that says south or west" (
  sample: NorthEast,
  brackets: Brackets,
  style: Style,
  convention: Order?,
) {
  note = brackets.text(each("", "WGS 84, degrees "))
  heading = each("Lat #, Lon", "Lat\tLon#", "Lon (deg) #; Lat (deg)", "latlon #").replace("#", note)
  layout = each("#: @", "#\n@", "Site\t#\tDepth\nall from memory\nPapeete\t@", "@ #")
  text = layout.replace("@", sample.text).replace("#", heading)
  expect refuses(text, sample.text, convention, style)
}

test "no unlabeled pair is rewritten under column names that say south or west" (
  sample: NorthEast,
  side: SouthOrWest,
  style: Style,
  convention: Order?,
) {
  name = each("@ #", "@_#", "# @", "\"@ (#)\"", "gps.#.@", "'#' @", "Sam's @(s) #")
  names = each("@,Lon", "\"site\";\"lon\";@", "id\t@\tgps_lon\tdepth")
    .replace("@", name.replace("@", "Lat").replace("#", side.text))

  text = "{names}\n{each("", "all from memory\nPapeete\t")}{sample.text}"
  expect refuses(text, sample.text, convention, style)
}

test "any compass words in brackets get a pair refused, even if its letters agree" {
  pair = each("37.7749, -122.4194", "37.7749 N, 122.4194 W", "lat 37.7749, lon -122.4194")
  expect refuses("{pair} {each("(north)", "(west)", "(N, W)")}", pair)
}

test "brackets that only look like a direction are passed over" {
  top = each("Location(s): ", "Pier (west),", "(and) ", "(west 2) ", "(Westminster) ", "(west)\n")
  expect outcome("{top}37.7749, -122.4194") == "{top}37.7749°N, 122.4194°W"
}

test "a heading's notes can be run together, or follow the brackets that it's in" {
  heading = each("Lat (degS), Lon (degW)", "lat [degrees_south] lon", "(lat, lon) (°S, °W)")
  expect refuses("{heading}\nPapeete 17.5334, 149.5667", "17.5334, 149.5667")
}

test "a note may give its limits in degrees" {
  expect refuses("Lat (0° - 90°S), Lon (0° - 180°W)\n17.5334, 149.5667", "17.5334, 149.5667")
}

test "notes that say north and east don't stop a pair on their own line" {
  expect outcome("Lon (E), Lat (N): 2.5, 48.5") == "Lon (E), Lat (N): 2.5°E, 48.5°N"
}

test "a heading's south and west leave labeled pairs alone, and end at the next heading" {
  top = "Lat (°S), Lon (°W)\n"
  expect outcome("{top}Paris: lat 48.5, lon 2.5") == "{top}Paris: lat 48.5°N, lon 2.5°E"
  expect outcome("{top}lat/lon\n48.5, 2.5") == "{top}lat/lon\n48.5°N, 2.5°E"
  expect outcome("{top}Serials 123.456, 789.012") == "{top}Serials 123.456, 789.012"
}
