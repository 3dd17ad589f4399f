// South and west in a table's names, units and neighboring cells.

import mapcoords { AxisNames, Order, RefusedRow, Style, rewrite_table }
import ../helpers/outcomes { table_outcome }

const western = "Lat,Lon (°W)\n37.7749,122.4194\n37.5,-122.5\n37.5,122.5E\n-0.5,0.5W"

test "under a name that says only west, a number is west, and one that says east is refused" {
  expect table_outcome(western)
    == "Lat,Lon (°W)\n37.7749°N,122.4194°W\n37.5,-122.5\n37.5,122.5E\n0.5°S,0.5°W <3> <4>"
  expect table_outcome("Lat,Lon (°W)\n1,+2\n1,-2W\n1,0")
    == "Lat,Lon (°W)\n1,+2\n1°N,2°W\n1°N,0°W <2>"
}

test "such a name ends with degrees and then the side, and may be a given one" {
  top = "{each("lat_deg_s", "Latitude in Degrees South", "southern lat (ºS)", "latDegS")},lon\n"
  expect table_outcome("{top}1,2") == "{top}1°S,2°E"
  expect table_outcome("y,x (°W)\n1,2", names: AxisNames { latitude: "y", longitude: "x (°W)" })
    == "y,x (°W)\n1°N,2°W"
}

test "a name that only mentions a side gives it to no number" {
  top = each(
    "south_lat;west_lon",
    "lat;Lon (negative is west)",
    "lat;Lon (-W)",
    "lat;lon_W",
    "lat_s;lon",
    "South Latitude;lon",
  )

  expect table_outcome("{top}\n48.5;2.5\n48.5N;2.5E", separator: :semicolon)
    == "{top}\n48.5;2.5\n48.5°N;2.5°E <2>"
  expect table_outcome("y,x (W)\n1,2", names: AxisNames { latitude: "y", longitude: "x (W)" })
    == "y,x (W)\n1,2 <2>"
}

test "one that gives a side has the opposite letter refused" {
  top = each("lat;Lon (°W)", "lat;lon_deg_west")
  expect table_outcome("{top}\n48.5;2.5\n48.5N;2.5E", separator: :semicolon)
    == "{top}\n48.5°N;2.5°W\n48.5N;2.5E <3>"
}

// Whether a bare longitude is read as west below these lines. If it isn't, it has to be refused.
fn gives_west(top: Str) -> Bool {
  result = rewrite_table("{top}\n1;2\n1;2W", :semicolon, :decimal_degrees)
  if result.text == "{top}\n1°N;2°W\n1°N;2°W" and result.refused.is_empty() { return true }

  expect result.text == "{top}\n1;2\n1°N;2°W"
  expect result.refused.map(row => row.problem) == [:unclear_side]
  false
}

test "any degree sign or word will do, with only spaces or underscores after it" {
  degrees = each("°", "º", "˚", "Â°", "Âº", "&deg;", "&#176;", "deg", "Degree", "degrees")
  units = "{degrees}{each("", " ", "_", " _\u{a0}")}{each("W", "West")}"
  expect gives_west(each("lat;\"lon (@)\"", "lat;lon\n;\"@\"").replace("@", units))
}

test "nothing else may come between them or after them, in a name or in units" {
  units = each("deg. W", "deg-W", "° (W)", "deg/W", "deg lon W", "W deg", "W°", "°W lon", "°W deg")
  expect not gives_west(each("lat;lon (@)", "lat;lon\n;@").replace("@", units))
}

fn name_gives_west(name: Str) -> Bool { gives_west("lat;{name}") }

test name_gives_west {
  "LON_DEGREES_WEST"     => true
  "west_lon (°W)"        => true
  "Lon [°W]*"            => true
  "lon_deg_west_edge"    => false
  "Lon (°W is negative)" => false
  "west_lon (° decimal)" => false
  "lon_degc_W"           => false
  "lon_nodeg_W"          => false
  "lon_deg_2_W"          => false
  "Lon (°E or °W)"       => false
  "east_lon (°W)"        => false
  "south_lon (°W)"       => false
  "Lon (°SW)"            => false
}

test "a name and its units are judged apart, and neither makes up for the other" {
  expect gives_west("lat;Lon (°W)\n;degrees_west")
  expect not gives_west(
    each(
      "lat;lon_W\ndeg;deg",
      "lat;lon_W\n;degrees_west",
      "lat;Lon (°W)\n;west deg",
      "lat;lon_deg\nlat;lon_W",
    )
  )
}

test "under any other name with a south or west, only lettered angles are read" {
  top = "{each("Lat (N/S)", "sw_lat", "Lat (°W)", "Lat (south or east)", "Lat (south west)")},Lon\n"
  expect table_outcome("{top}33.5,70.5\n33.5S,70.5\n-33.5,70.5\nN33.5,70.5")
    == "{top}33.5,70.5\n33.5°S,70.5°E\n-33.5,70.5\n33.5°N,70.5°E <2> <4>"
}

test "north, east, a plural and another column's name change nothing" {
  top = each("Lat (°N),Lon (°E),a\n", "Lat(s),ne_lon,a\n", "ship's lat,lon,wind (°W)\n")
  expect table_outcome("{top}1,-2,3\n1S,2,3") == "{top}1°N,2°W,3\n1°S,2°E,3"
}

test "under a south or west, the signed style refuses every row" {
  style = Style.signed(each(Order.all))
  expect table_outcome(western, style) == "{western} <2> <3> <4> <5>"
  expect table_outcome("Lat (N/S),Lon\n1N,2\n,", style) == "Lat (N/S),Lon\n1N,2\n, <2>"
  expect rewrite_table(western, :comma, style).refused.all(row => row.problem == :unclear_side)
}

test "a row is refused if the next cell has the south or west that its angle lacks" {
  top = "lat,ns,lon,ew\n33.5,S,70.5,W\n"
  result = rewrite_table("{top}33.5,N,70.5,E", :comma, :decimal_degrees)
  expect result.text == "{top}33.5°N,N,70.5°E,E"
  expect result.refused
    == [RefusedRow { text: "33.5,S,70.5,W", start: 14, end: 27, line: 2, problem: :unclear_side }]
}

test "that cell may be on either side, and hold a letter or a word" {
  side = each("W", "w", " West ", `"WEST"`, "western", "W.", "°W", "deg W")
  text = "lat,a,lon,b\n1,{each("@,2,", ",2,@", "@,+2,", ",0,@").replace("@", side)}"
  expect table_outcome(text) == "{text} <2>"
}

test "it says nothing of an angle that has a letter, or is south or west already" {
  expect table_outcome("lat,a,lon,b\n-1,S,2E,W") == "lat,a,lon,b\n1°S,S,2°E,W"
  expect table_outcome("lat_deg_S,a,lon\n1,S,2") == "lat_deg_S,a,lon\n1°S,S,2°E"
}

test "nor does the other axis's, one among other words, or one that's further off" {
  cell = each("W", "SW", "S1", "South Pier", "N/S")
  expect table_outcome("a,lat,b,c,lon\n{cell},1,{cell},S,2")
    == "a,lat,b,c,lon\n{cell},1°N,{cell},S,2°E"
}

test "units join their column's name for later rows, and their row is skipped" {
  top = "lat,lon\n{each("degrees_north,degrees_west", ",°W", "n/a,(deg W)", "Lat,Lon (°W)")}\n"
  expect table_outcome("{top}37.5,122.5") == "{top}37.5°N,122.5°W"
  expect table_outcome("lat,lon\n1,2\n°S,°\n1,2") == "lat,lon\n1°N,2°E\n°S,°\n1°S,2°E"
  expect table_outcome("lat,lon\n1,2\n°S,°\n1,2", :signed(:latitude_first))
    == "lat,lon\n1,2\n°S,°\n1,2 <4>"
}

test "units cancel nothing, and if they oppose a name, only lettered angles are read" {
  expect table_outcome("lat,lon_deg_W\ndeg,deg\n1,2") == "lat,lon_deg_W\ndeg,deg\n1°N,2°W"

  top = each(
    "lat,lon_W\n°N,°E\n",
    "lat,lon_deg_W\n°N,°E\n",
    "lat,lon_E\n°N,°W\n",
    "lat,lon\n°N,°SW\n",
  )
  expect table_outcome("{top}1,2\n1,2E") == "{top}1,2\n1°N,2°E <3>"
}

test "units count even in a row that's refused for its length" {
  expect table_outcome("lat,lon,h\n°N,°W\n1,2,3") == "lat,lon,h\n°N,°W\n1°N,2°W,3 <2>"
}

test "an angle and another column's units aren't the column's units" {
  row = each("1,lon 2 W,", "1,200°W,", "n/a,n/a,°W")
  expect table_outcome("lat,lon,wind\n{row}\n1,2,3") == "lat,lon,wind\n{row}\n1°N,2°E,3 <2>"
}

test "below a second header that brings a west or opposes one, only lettered angles are read" {
  top = each(
    "lat,lon\ngps_lat,gps_lon_W\n",
    "lat,lon\ngps_lat,gps_lon_deg_W\n",
    "lat,lon_W\ngps_lat,gps_lon_E\n",
    "lat,lon_deg_W\ngps_lat,gps_lon_E\n",
    "lat,lon_deg_W\ngps_lat,gps_lon_W\n",
  )

  expect table_outcome("{top}1,2\n1,2W") == "{top}1,2\n1°N,2°W <2> <3>"

  same = "gps_lat,gps_lon_deg_W\n".repeat(2)
  expect table_outcome("{same}1,2\n1,2W") == "{same}1,2\n1°N,2°W <2> <3>"
}

test "below any other cell that says its axis's south or west, only lettered angles are read" {
  row = each(
    "decimal degrees north,decimal degrees west",
    "°N (WGS84),°W (WGS84)",
    "N,W",
    ",0-360 W",
    "1,W = -1",
    "n/a,SW corner",
  )

  top = "lat,lon\n{row}\n37.7749,122.4194\n"
  expect table_outcome("{top}37.7749,122.4194W") == "{top}37.7749°N,122.4194°W <2> <3>"
}

test "that holds for a south, under a name that gives a side, and beside units" {
  expect table_outcome("lat,lon\nsouthern,\n1,2\n1N,2")
    == "lat,lon\nsouthern,\n1,2\n1°N,2°E <2> <3>"

  top = "lat,lon (°W)\n,west is negative\n"
  expect table_outcome("{top}1,2") == "{top}1,2 <2> <3>"
  expect table_outcome("lat,lon\n°N,all west\n1,2") == "lat,lon\n°N,all west\n1,2 <3>"
}

test "a mistyped angle, an east and the other axis's south affect only their own rows" {
  cell = each("122°61'W", "122.41.94W", "W 122..5", "-122.5 W.", "south", "ship's")
  top = "lat,lon\ndecimal degrees north,decimal degrees east\n37.5,{cell}\nn/a,n/a\n"
  expect table_outcome("{top}48.5,2.5") == "{top}48.5°N,2.5°E <2> <3> <4>"
}

test "a corner in a remark counts only for the axis whose south or west it has" {
  west = rewrite_table("lat,lon\nn/a,NW corner\n1,2\n1,2E", :comma, :decimal_degrees)
  expect west.text == "lat,lon\nn/a,NW corner\n1,2\n1°N,2°E"
  expect west.refused.map(row => (row.line, row.problem))
    == [(2, :not_an_angle), (3, :unclear_side)]

  top = "lat,lon\nnorthwest corner,southeast corner\n"
  expect table_outcome("{top}1,2") == "{top}1°N,2°E <2>"
}
