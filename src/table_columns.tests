import ./cells { Rows }

// The positions of the latitude's column and the longitude's.
fn found(header: Str, given: AxisNames? = none) -> (Int, Int) {
  var rows = Rows(header, :comma)
  columns = find_columns(rows.next_row()?.cells else [], given)
  (columns.latitude.index, columns.longitude.index)
}

fn named(latitude: Str, longitude: Str) -> AxisNames { AxisNames { latitude, longitude } }

test "the columns are the cells that name an axis, wherever they are" {
  expect found("id,decimalLongitude,flat,lat/lon,\"GPS lat (°N)\"") == (4, 1)
}

test "it fails unless each axis has one column, and lists the names that matched" {
  expect found("lat,long_name,lon") fails :unclear_columns(["lat"], ["long_name", "lon"])
  expect found("lat,height") fails :unclear_columns(["lat"], [])
  expect found(each("x,y", "lat/lon", "")) fails :unclear_columns([], [])
}

test "given names are matched exactly, inside any quotes and spaces" {
  expect found(`lat,Y, x ,"y",lon`, named("y", each("x", " x "))) == (3, 2)
  expect found(`"a ""b""",c`, named(`a "b"`, "c")) == (0, 1)
  expect found("lat,lon,y", named("y", "X")) fails :unclear_columns(["y"], [])
  expect found("y,x,y", named("y", "x")) fails :unclear_columns(["y", "y"], ["x"])
}

test "one column can't be given for both axes, or for the axis that it doesn't name" {
  expect found("y,x", named("y", "y")) fails :unclear_columns(["y"], ["y"])
  expect found("lon,x", named("lon", "x")) fails :name_of_other_axis("lon")
  expect found("y,gps_lat", named("y", "gps_lat")) fails :name_of_other_axis("gps_lat")
}

test "the failure says what matched" {
  expect "{TableError.unclear_columns(["a", "b"], [])}".ends_with(
    `latitude matched "a" and "b", and longitude matched nothing`
  )
}
