// Units that say south or west, such as "degrees west", in brackets or in a cell above.

import mapcoords { Order, Style }
import ./outcomes { outcome, refuses }

const pair = "37.7749, 122.4194"
const north_east = "37.7749°N, 122.4194°E"

test "a pair is refused beside units that say west" {
  expect refuses("{pair} {each("(degrees west)", "(west longitude)", "(lat N, lon W)")}", pair)
}

test "so is one below them" {
  top = each("Lat N Lon W", "Site\t°N\t°W", "lat,lon\ndegrees_north,degrees_west")
  expect refuses("{top}\n{pair}", pair)
  expect refuses("Site\t°N\t°W\nA\t37.7749\t122.4194", "37.7749\t122.4194")
}

test "east, a distance or a bare direction isn't such a unit" {
  layout = each(
    "@ (degrees east)",
    "@ (10 degrees west)",
    "West\n@",
    "lat,lon\ndegrees_north,degrees_east\n@",
  )

  expect outcome(layout.replace("@", pair)) == layout.replace("@", north_east)
}
