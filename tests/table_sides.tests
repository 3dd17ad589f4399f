// South and west in a table's names, units and neighboring cells.

import mapcoords { AxisNames, Order, RefusedRow, Style, rewrite_table }
import ./outcomes { table_outcome }

const western = "Lat,Lon (°W)\n37.7749,122.4194\n37.5,-122.5\n37.5,122.5E\n-0.5,0.5W"

test "under a name that says only west, a number is west, and one that says east is refused" {
  expect table_outcome(western)
    == "Lat,Lon (°W)\n37.7749°N,122.4194°W\n37.5,-122.5\n37.5,122.5E\n0.5°S,0.5°W <3> <4>"
  expect table_outcome("Lat,Lon (°W)\n1,+2\n1,-2W\n1,0")
    == "Lat,Lon (°W)\n1,+2\n1°N,2°W\n1°N,0°W <2>"
}

test "such a name may say it in any way, and may be a given one" {
  top = "{each("lat_s", "South Latitude", "southern lat (ºS)", "latDegS")},lon\n"
  expect table_outcome("{top}1,2") == "{top}1°S,2°E"
  expect table_outcome("y,x (W)\n1,2", names: AxisNames { latitude: "y", longitude: "x (W)" })
    == "y,x (W)\n1°N,2°W"
}

test "under any other name with a south or west, only lettered angles are read" {
  top = "{each("Lat (N/S)", "sw_lat", "Lat (°W)", "Lat (south or east)", "Lat (south west)")},Lon\n"
  expect table_outcome("{top}33.5,70.5\n33.5S,70.5\n-33.5,70.5\nN33.5,70.5")
    == "{top}33.5,70.5\n33.5°S,70.5°E\n-33.5,70.5\n33.5°N,70.5°E <2> <4>"
}

test "north, east, a plural and another column's name change nothing" {
  top = each("Lat (°N),Lon (°E),a\n", "Lat(s),ne_lon,a\n", "ship's lat,lon,wind (°W)\n")
  expect table_outcome("{top}1,-2,3\n1S,2,3") == "{top}1°N,2°W,3\n1°S,2°E,3"
}

test "under a south or west, the signed style refuses every row" {
  style = Style.signed(each(Order.all))
  expect table_outcome(western, style) == "{western} <2> <3> <4> <5>"
  expect table_outcome("Lat (N/S),Lon\n1N,2\n,", style) == "Lat (N/S),Lon\n1N,2\n, <2>"
  expect rewrite_table(western, :comma, style).refused.all(row => row.problem == :unclear_side)
}

test "a row is refused if the next cell has the south or west that its angle lacks" {
  top = "lat,ns,lon,ew\n33.5,S,70.5,W\n"
  result = rewrite_table("{top}33.5,N,70.5,E", :comma, :decimal_degrees)
  expect result.text == "{top}33.5°N,N,70.5°E,E"
  expect result.refused
    == [RefusedRow { text: "33.5,S,70.5,W", start: 14, end: 27, line: 2, problem: :unclear_side }]
}

test "that cell may be on either side, and hold a letter or a word" {
  side = each("W", "w", " West ", `"WEST"`, "western", "W.", "°W", "deg W")
  text = "lat,a,lon,b\n1,{each("@,2,", ",2,@", "@,+2,", ",0,@").replace("@", side)}"
  expect table_outcome(text) == "{text} <2>"
}

test "it says nothing of an angle that has a letter, or is south or west already" {
  expect table_outcome("lat,a,lon,b\n-1,S,2E,W") == "lat,a,lon,b\n1°S,S,2°E,W"
  expect table_outcome("lat_S,a,lon\n1,S,2") == "lat_S,a,lon\n1°S,S,2°E"
}

test "nor does the other axis's, one among other words, or one that's further off" {
  cell = each("W", "SW", "S1", "South Pier", "N/S")
  expect table_outcome("a,lat,b,c,lon\n{cell},1,{cell},S,2")
    == "a,lat,b,c,lon\n{cell},1°N,{cell},S,2°E"
}

test "units join their column's name for later rows, and their row is skipped" {
  top = "lat,lon\n{each("degrees_north,degrees_west", ",°W", "n/a,(deg W)", "Lat,Lon (°W)")}\n"
  expect table_outcome("{top}37.5,122.5") == "{top}37.5°N,122.5°W"
  expect table_outcome("lat,lon\n1,2\n°S,°\n1,2") == "lat,lon\n1°N,2°E\n°S,°\n1°S,2°E"
  expect table_outcome("lat,lon\n1,2\n°S,°\n1,2", :signed(:latitude_first))
    == "lat,lon\n1,2\n°S,°\n1,2 <4>"
}

test "units cancel nothing, and if they oppose a name, only lettered angles are read" {
  expect table_outcome("lat,lon_W\ndeg,deg\n1,2") == "lat,lon_W\ndeg,deg\n1°N,2°W"

  top = each("lat,lon_W\n°N,°E\n", "lat,lon_E\n°N,°W\n", "lat,lon\n°N,°S\n")
  expect table_outcome("{top}1,2\n1,2E") == "{top}1,2\n1°N,2°E <3>"
}

test "units count even in a row that's refused for its length" {
  expect table_outcome("lat,lon,h\n°N,°W\n1,2,3") == "lat,lon,h\n°N,°W\n1°N,2°W,3 <2>"
}

test "a bare direction, an angle and another column's units aren't the column's units" {
  row = each("N,W,", "1,lon 2 W,", "1,200°W,", "n/a,n/a,°W")
  expect table_outcome("lat,lon,wind\n{row}\n1,2,3") == "lat,lon,wind\n{row}\n1°N,2°E,3 <2>"
}

test "below a second header that brings a west or opposes one, only lettered angles are read" {
  top = each("lat,lon\ngps_lat,gps_lon_W\n", "lat,lon_W\ngps_lat,gps_lon_E\n")
  expect table_outcome("{top}1,2\n1,2W") == "{top}1,2\n1°N,2°W <2> <3>"

  same = "gps_lat,gps_lon_W\n".repeat(2)
  expect table_outcome("{same}1,2") == "{same}1°N,2°W <2>"
}
