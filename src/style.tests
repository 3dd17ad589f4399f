import ./samples { angle }

fn place(latitude: Int, longitude: Int, unit: Unit, places: Size) -> Position {
  Position.of(angle(latitude, unit, places), angle(longitude, unit, places)) else panic("in range")
}

fn new_york(style: Style) -> Text { format(place(407128, -740060, :degrees, 4), style) }

test new_york {
  :decimal_degrees          => "40.7128°N, 74.0060°W"
  :degrees_minutes          => "40°42.768'N, 74°00.360'W"
  :degrees_minutes_seconds  => `40°42'46.1"N, 74°00'21.6"W`
  :signed(:latitude_first)  => "40.7128, -74.0060"
  :signed(:longitude_first) => "-74.0060, 40.7128"
}

test "a rough position gets no fields that it can't fill" {
  expect format(place(40, -74, :degrees, 0), :degrees_minutes_seconds) == "40°N, 74°W"
  expect format(place(407, -740, :degrees, 1), :degrees_minutes_seconds) == "40°42'N, 74°00'W"
}

test "rounding carries into the minutes and the degrees" {
  near_the_pole = place(8999999, -1049999, :degrees, 5)
  expect format(near_the_pole, :degrees_minutes_seconds, 0) == `90°00'00"N, 10°30'00"W`
  expect format(near_the_pole, :degrees_minutes, 2) == "90°00.00'N, 10°30.00'W"
  expect format(near_the_pole, :decimal_degrees, 2) == "90.00°N, 10.50°W"
}

test "a limit on places adds none" {
  expect format(place(407, 740, :degrees, 1), :decimal_degrees, 5) == "40.7°N, 74.0°E"
}

test "less than a degree south or west keeps its sign" {
  expect format(place(-30, -7, :minutes, 0), :signed(:latitude_first)) == "-0.50, -0.12"
  expect format(place(-5, -1, :degrees, 1), :degrees_minutes) == "0°30'S, 0°06'W"
}

test "a sign is kept even when every digit rounds to zero" {
  expect format(place(-1, -1, :degrees, 5), :signed(:latitude_first), 2) == "-0.00, -0.00"
  expect format(place(-1, -1, :degrees, 5), :degrees_minutes, 0) == "0°00'S, 0°00'W"
}
