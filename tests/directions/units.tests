// Units that say south or west, such as "degrees west", in brackets or in a cell above.

import mapcoords { Order, Style }
import ../helpers/outcomes { outcome, refuses }
import ../helpers/south_west { NorthEast }

const pair = "37.7749, 122.4194"
const north_east = "37.7749°N, 122.4194°E"

test "a pair is refused beside units that say west" {
  expect refuses("{pair} {each("(degrees west)", "(west longitude)", "(lat N, lon W)")}", pair)
}

test "so is one below them" {
  top = each("Lat N Lon W", "Site\t°N\t°W", "lat,lon\ndegrees_north,degrees_west")
  expect refuses("{top}\n{pair}", pair)
  expect refuses("Site\t°N\t°W\nA\t37.7749\t122.4194", "37.7749\t122.4194")
}

test "even if the line above them ends with a pair" {
  top = "1°N, 2°E\nLat N Lon W\n"
  expect outcome("{top}{pair}") == "{top}{pair} <refused {pair}>"
}

test "east, a distance or a bare direction isn't such a unit" {
  layout = each(
    "@ (degrees east)",
    "@ (10 degrees west)",
    "West\n@",
    "lat,lon\ndegrees_north,degrees_east\n@",
  )

  expect outcome(layout.replace("@", pair)) == layout.replace("@", north_east)
}

table AngleWord | text: Str {
  sign          | "°"
  ordinal       | "º"
  misread       | "Â°"
  deg           | "deg"
  degree        | "Degree"
  degrees       | "DEGREES"
  lat           | "lat"
  latitude      | "Latitude"
  lon           | "lon"
  lng           | "lng"
  long          | "Long"
  longitude     | "longitude"
  heading       | "lat/lon"
}

table CompassWord | text: Str {
  south           | "south"
  west            | "West"
  capital         | "S"
  small           | "w"
  compound        | "southwest"
  initials        | "NW"
  adjective       | "western"
}

// @ is the angle word, and # is the south or west.
table Wording | text: Str {
  word_first  | "@ #"
  side_first  | "# @"
  snake       | "@_#"
  nested      | "@ (#)"
  with_north  | "deg north and @ #"
  with_east   | "# @ / °E"
}

data Unit { word: AngleWord, side: CompassWord, wording: Wording }

fn Unit.text(self) -> Text {
  @wording.text.replace("@", @word.text).replace("#", @side.text)
}

test "no pair is rewritten beside brackets of units that say south or west" (
  sample: NorthEast,
  unit: Unit,
  style: Style,
  convention: Order?,
) {
  layout = each("@ (#)", "@[#]", "(@) (#)", "@, (#)", "@ - (#)", "(#) @", "Camp [#]: @", "(#): (@)")
  text = layout.replace("@", sample.text).replace("#", unit.text())
  expect refuses(text, sample.text, convention, style)
}

test "no unlabeled pair is rewritten under units that say south or west" (
  sample: NorthEast,
  unit: Unit,
  style: Style,
  convention: Order?,
) {
  line = each("#", "Site\t°N\t#\tm", "2024;\"#\"", "| Site | # |", "lat,lon\n#,", "lat,lon,(#)")
  between = each("", "all from memory\nPapeete\t", "a_lat,a_lon\n")
  text = "{line.replace("#", unit.text())}\n{between}{sample.text}"
  expect refuses(text, sample.text, convention, style)
}

test "nor whatever is on the line above those units" (
  sample: NorthEast,
  above: NorthEast,
  unit: Unit,
) {
  top = each("@", "Pier @,", "@; @", "@, 10.500").replace("@", above.text)
  text = "{top}\n{each("#", "#,", "lat,#").replace("#", unit.text())}\n{sample.text}"
  expect (text, outcome(text).ends_with("<refused {sample.text}>")) == (text, true)
}

test "units leave labeled pairs alone, and end at a blank line or a heading" {
  top = "Site\t°N\t°W\n"
  expect outcome("{top}lat 48.5, lon 2.5") == "{top}lat 48.5°N, lon 2.5°E"

  next = each("\n", "lat/lon\n")
  expect outcome("{top}{next}{pair}") == "{top}{next}{north_east}"
}

test "a cell isn't a unit if it has another word or a number, or its line has a pair" {
  top = each("wind °W", "10°W", "deg,W", "degree(s)", "\"Latitude (s)\"", "1°N, 2°E,°W")
  expect outcome("{top}\n{pair}").contains("\n{north_east}")
}

test "a heading in such brackets still counts for later pairs" {
  text = "A {pair} (lat (°N), lon (°W))\nB {pair}"
  expect outcome(text) == "{text} <refused {pair}> <refused {pair}>"
}
