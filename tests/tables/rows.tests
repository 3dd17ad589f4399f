// Tables that are rewritten by their columns.

import mapcoords { AxisNames, RefusedRow, RowProblem, Style, rewrite_table }
import ../helpers/outcomes { table_outcome }

test "only the two columns change, wherever they are" {
  top = "id,lon,name,lat,rain,snow\n"
  rows = "1,-74.0060,\"New York, NY\",40.7128,0.125,1.250\n2,2,Paris,48.85,,\n3,-0.12,Buoy,-0.5,0,0"

  expect table_outcome("{top}{rows}")
    == "{top}1,74.0060°W,\"New York, NY\",40.7128°N,0.125,1.250\n"
      + "2,2°E,Paris,48.85°N,,\n3,0.12°W,Buoy,0.5°S,0,0"
}

test "a seconds mark is doubled in quotes, and is read back" {
  top = "name,lat,lon\r\n\"A \"\"big\"\"\nhut\","
  with_seconds = top + `"40°42'46.1""N"," 74°00'21.6""W"` + "\r\n"
  expect table_outcome("{top}\"40.7128\", -74.0060\r\n", :degrees_minutes_seconds) == with_seconds
  expect table_outcome(with_seconds, :signed(:longitude_first))
    == "{top}\"40.71281\",\" -74.00600\"\r\n"
}

test "a bare cell is quoted only for a seconds mark, and only with commas or semicolons" {
  style = Style.degrees_minutes_seconds
  expect table_outcome("lat;lon\n1.25 ;2.5", style, :semicolon)
    == "lat;lon\n\"1°15'00\"\"N \";2°30'E"
  expect table_outcome("lat|lon\n1.25 |2.5", style, :bar) == "lat|lon\n1°15'00\"N |2°30'E"
  expect table_outcome("lat\tlon\n1.25\t\" 2.25\" ", style, :tab)
    == "lat\tlon\n1°15'00\"N\t\" 2°15'00\"\"E\" "
}

test "a Markdown table keeps its bars" {
  top = "| Site | Lon | Lat |\n|:-|-:|-|\n"
  expect table_outcome("{top}| A \\| B | 2º17'40'' E | 48 51 30 |", separator: :bar)
    == "{top}| A \\| B | 2.2944°E | 48.8583°N |"
}

test "the caller may give the names, and cap the places" {
  top = "Ort;Breite;Länge\n"
  names = AxisNames { latitude: "Breite", longitude: "Länge" }
  result = rewrite_table("{top}X;59,99999;-0,5", :semicolon, :degrees_minutes, 2, names)
  expect result.text == "{top}X;60°00.00'N;0°30'W" and result.refused.is_empty()
}

test "with two positions in a row, it takes the names to choose one" {
  top = "start_lat,start_lon,end_lat,end_lon\n"
  text = "{top}1.5,2.5,3.5,4.5"
  expect table_outcome(text) fails :unclear_columns(
    ["start_lat", "end_lat"],
    ["start_lon", "end_lon"],
  )
  expect table_outcome(text, names: AxisNames { latitude: "end_lat", longitude: "end_lon" })
    == "{top}1.5,2.5,3.5°N,4.5°E"
  expect table_outcome(text, names: AxisNames {
    latitude: "end_lon",
    longitude: "end_lat",
  }) fails :name_of_other_axis("end_lon")
}

test "a table with no such columns, or with an open quote, fails" {
  expect table_outcome(each("x,y\n1,2", "")) fails :unclear_columns([], [])
  expect table_outcome("lat,lon\n\"1,2") fails :unclosed_quote(2)
}

test "a byte order mark and blank lines above the header are kept" {
  top = each("\u{feff}\"a,b\",lat,lon\n", "\n \nname,lat,lon\n")
  expect table_outcome("{top}A,1,2") == "{top}A,1°N,2°E"
}

table Fault     | row: Str             | problem: RowProblem {
  swapped       | "A,151.2,-33.8"      | :out_of_range
  past_the_line | "A,1,180.1"          | :out_of_range
  one_empty     | "A,40.5,"            | :not_an_angle
  words         | "A,n/a,n/a"          | :not_an_angle
  labeled       | "A,lat 40.5,74.5"    | :not_an_angle
  spaced_quote  | `A, "40.5",74.5`     | :not_an_angle
  letters       | "A,74.5W,40.5N"      | :wrong_axis
  minutes       | "A,40°75',74.5"      | :malformed
  signs         | "A,-40.5N,74.5"      | :conflicting_sign
  long          | "A, Jr,40.5,74.5"    | :wrong_cell_count
  shifted       | "A,,,40.5,74.5"      | :wrong_cell_count
  short         | "A"                  | :wrong_cell_count
  lost_quote    | "\"A,1,2\n\"B\",3,4" | :text_after_quote
}

test "a row that can't be read is unchanged, and is listed with its place and its problem" {
  fault = each(Fault.all)
  top = "nom,lat,lon\r\n\"é\n\",,\r\n\r\n"
  result = rewrite_table("{top}{fault.row}\r\nZ,1,2", :comma, :decimal_degrees)
  expect result.text == "{top}{fault.row}\r\nZ,1°N,2°E"

  end = top.size + fault.row.size
  expect result.refused
    == [RefusedRow { text: fault.row, start: top.size, end, line: 5, problem: fault.problem }]
}

test "no row is swapped to make it fit, and none is read below a header in the other order" {
  top = "name,lat,lon\nA,151.2093,-33.8688\nB,,\n\nC,40.5,\nD,n/a,n/a\nE,74.5W,40.5N\n"
    + "F, Jr,40.5,74.5\n"

  rest = "\nname,lon,lat\nH,40.5,74.5"
  expect table_outcome("{top}G,40.5,74.5{rest}")
    == "{top}G,40.5°N,74.5°E{rest} <2> <5> <6> <7> <8> <10> <11>"
}

test "one cell that names the other axis is enough, and nothing undoes it" {
  header = each("gps_lon,", "1,lat", "lon 2,1", "lon", "lon,lat,height")
  text = "lat,lon\n{header}\n1N,2E\n\n,\nlat,lon\n1,2"
  result = rewrite_table(text, :comma, :decimal_degrees)
  expect result.text == text and result.refused.map(row => row.line) == [2, 3, 5, 6, 7]
  expect result.refused.all(row => row.problem == :disputed_columns)
}

test "units whose directions are all the other axis's name it" {
  units = each(
    "degrees_east;degrees_north",
    "°W;",
    "°N;°S",
    "deg;deg N/S",
    "eastern and western degrees;n/a",
    "lat (ºE);1",
    ";northern deg;m",
  )

  text = "lat;lon\n{units}\n2.5;48.5\n°N;°E\n2.5N;48.5E"
  result = rewrite_table(text, :semicolon, :decimal_degrees)
  expect result.text == text and result.refused.map(row => row.line) == [2, 3, 4, 5]
  expect result.refused.all(row => row.problem == :disputed_columns)
}

test "other units are still skipped" {
  top = "lat;lon\n{each("degrees_north;degrees_east", "deg;°", "°NE;°NE", "°N/E;", ";deg (s)")}\n"
  expect table_outcome("{top}2.5;48.5", separator: :semicolon) == "{top}2.5°N;48.5°E"
}

test "a bare direction, the header's own name and another column's units don't name an axis so" {
  expect table_outcome("lat,lon\nE,N\n1,2") == "lat,lon\nE,N\n1°N,2°E <2>"
  expect table_outcome("Lat (°E),Lon\n1,2") == "Lat (°E),Lon\n1°N,2°E"
  expect table_outcome("lat,lon,wind\n°,°,°N\n1,2,3") == "lat,lon,wind\n°,°,°N\n1°N,2°E,3"
}

test "a given name names its axis too, unless it's an angle" {
  expect table_outcome("y,x\nx,y\n1,2", names: AxisNames { latitude: "y", longitude: "x" })
    == "y,x\nx,y\n1,2 <2> <3>"
  expect table_outcome("0,1\n1,\n1,0", names: AxisNames { latitude: "0", longitude: "1" })
    == "0,1\n1,\n1°N,0°E <2>"
}

test "an open quote fails the table even below such a header" {
  expect table_outcome("lat,lon\nlon,lat\n\"1,2") fails :unclosed_quote(3)
}

test "CR CR LF is one line break, between rows and inside a cell" {
  top = "name,lat,lon\r\r\n\"A\r\r\nB\","
  result = rewrite_table("{top}1,2\r\r\nC,n/a,2\r\r\nD,-0.5,0.25\r\r\n", :comma, :decimal_degrees)
  expect result.text == "{top}1°N,2°E\r\r\nC,n/a,2\r\r\nD,0.5°S,0.25°E\r\r\n"
  expect result.refused.map(row => (row.line, row.problem)) == [(4, :not_an_angle)]
}

test "a row's number doesn't join its latitude, as it does in ordinary text" {
  expect table_outcome("id,lat,lon\n3,40°N,74°W") == "id,lat,lon\n3,40°N,74°W"
}
