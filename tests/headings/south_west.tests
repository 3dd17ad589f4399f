// A heading whose notes say south or west.

import mapcoords { Order, Style }
import ../helpers/outcomes { outcome, refuses }
import ../helpers/south_west { Brackets, NorthEast }

test "a table whose heading says south and west is refused, up to a blank line" {
  top = "Site\tLat (°S)\tLon (°W)\nPapeete\t17.5334\t149.5667\n\n"
  expect outcome("{top}Home: 37.7749, -122.4194")
    == "{top}Home: 37.7749°N, 122.4194°W <refused 17.5334\t149.5667>"
}

test "no unlabeled pair is rewritten under a heading that says south or west" (
  sample: NorthEast,
  brackets: Brackets,
  style: Style,
  convention: Order?,
) {
  note = brackets.text(each("", "WGS 84, degrees "))
  heading = each("Lat #, Lon", "Lat\tLon#", "Lon (deg) #; Lat (deg)", "latlon #").replace("#", note)
  layout = each("#: @", "#\n@", "Site\t#\tDepth\nall from memory\nPapeete\t@", "@ #")
  text = layout.replace("@", sample.text).replace("#", heading)
  expect refuses(text, sample.text, convention, style)
}

test "a heading's notes can be run together, or follow the brackets that it's in" {
  heading = each("Lat (degS), Lon (degW)", "lat [degrees_south] lon", "(lat, lon) (°S, °W)")
  expect refuses("{heading}\nPapeete 17.5334, 149.5667", "17.5334, 149.5667")
}

test "a note may give its limits in degrees" {
  expect refuses("Lat (0° - 90°S), Lon (0° - 180°W)\n17.5334, 149.5667", "17.5334, 149.5667")
}

test "notes that say north and east don't stop a pair on their own line" {
  expect outcome("Lon (E), Lat (N): 2.5, 48.5") == "Lon (E), Lat (N): 2.5°E, 48.5°N"
}

test "a heading's south and west leave labeled pairs alone, and end at the next heading" {
  top = "Lat (°S), Lon (°W)\n"
  expect outcome("{top}Paris: lat 48.5, lon 2.5") == "{top}Paris: lat 48.5°N, lon 2.5°E"
  expect outcome("{top}lat/lon\n48.5, 2.5") == "{top}lat/lon\n48.5°N, 2.5°E"
  expect outcome("{top}Serials 123.456, 789.012") == "{top}Serials 123.456, 789.012"
}

test "a heading's south or west counts for the pair before it" {
  heading = each("(lon (°W), lat)", "(lon, lat) (°W, °N)")
  expect refuses("122.4194, 37.7749 {heading}: the pier", "122.4194, 37.7749")
}

test "a note of west reaches a pair that began on the line before" {
  expect refuses("37.7749,\n122.4194 (lat, lon (°W))", "37.7749,\n122.4194")
}

test "one label of its own frees a pair from a heading's south" {
  top = "Lat (°S), Lon\nParis: "
  expect outcome("{top}lat 48.5, 2.500") == "{top}lat 48.5°N, 2.500°E"
}
