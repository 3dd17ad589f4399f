import ../helpers/outcomes { outcome, with_latitude_first }

test "a table's numbers stay in their columns, though each row starts with a name" {
  text = "name,lon,lat\nSydney,151.2093,-33.8688\nNYC,-74.0060,40.7128"
  top = "name,lon,lat\nSydney,151.2093°E, 33.8688°S\n"
  expect outcome(text) == "{top}NYC,-74.0060,40.7128 <ambiguous -74.0060,40.7128>"
  expect outcome(text, :latitude_first) == "{top}NYC,-74.0060,40.7128 <refused -74.0060,40.7128>"
  expect outcome(text, :longitude_first) == "{top}NYC,74.0060°W, 40.7128°N"
}

test "a heading's order outranks the signed style's" {
  top = "name\tlon\tlat\nSydney\t151.2093\t-33.8688\n"
  expect outcome("{top}NYC\t74.0060W\t40.7128N", none, :signed(:latitude_first))
    == "{top}NYC\t-74.0060\t40.7128"
}

test "a heading in a sentence counts up to a blank line" {
  top = "The longitude and latitude of the camp are -74.0060, 40.7128\n\n"
  expect outcome("{top}Car: 48.8584, 2.2945", :latitude_first)
    == "{top}Car: 48.8584°N, 2.2945°E <refused -74.0060, 40.7128>"
}

test "the next heading takes over, unless it only covers the pair before it" {
  expect with_latitude_first("lon/lat\nlat/lon\nA 1.111, 2.222")
    == "lon/lat\nlat/lon\nA 1.111°N, 2.222°E"
  expect with_latitude_first("lon/lat\nA 1.5, 2.5 (lat, lon)\nB 3.333, 4.444")
    == "lon/lat\nA 1.5°N, 2.5°E (lat, lon)\nB 3.333, 4.444 <refused 3.333, 4.444>"
}

test "a heading that covers the pair before it says nothing of later ones" {
  expect with_latitude_first("1.5, 2.5 (lon, lat)\nB 3.333, 4.444")
    == "1.5°E, 2.5°N (lon, lat)\nB 3.333°N, 4.444°E"
}

test "a heading between two pairs may be about the rows below" {
  text = "1.111, 2.222 lon/lat 3.333, 4.444\n5.555, 6.666"
  expect with_latitude_first(text)
    == "{text} <refused 1.111, 2.222> <refused 3.333, 4.444> <refused 5.555, 6.666>"
}

test "a distant heading doesn't make a location of other numbers" {
  text = "lat/lon\nRooms 40, 74 and serials 123.456, 789.012"
  expect with_latitude_first(text) == text
}

test with_latitude_first {
  "lon;lat\n2.2945;48.8584"                => "lon;lat\n2.2945°E;48.8584°N"
  "Lon (°E), Lat (°N)\n2.2945, 48.8584"    => "Lon (°E), Lat (°N)\n2.2945°E, 48.8584°N"
  "lon/lat (WGS84): -74.0060, 40.7128"     => "lon/lat (WGS84): 74.0060°W, 40.7128°N"
  "lon,lat\n2.2945; 48.8584"               => "lon,lat\n2.2945°E; 48.8584°N"
  "2.2945;48.8584 (lon, lat)"              => "2.2945°E;48.8584°N (lon, lat)"
  "name;lon;lat\nSydney;151.2093;-33.8688" => "name;lon;lat\nSydney;151.2093°E;33.8688°S"
}

test "brackets that hold a pair or a heading aren't a note" {
  expect with_latitude_first("lon/lat (-74, 40)") == "lon/lat (74°W, 40°N)"
  expect with_latitude_first("lon/lat (camp 74W and 40N)") == "lon/lat (camp 74°W, 40°N)"
  expect with_latitude_first("lat/lon (lon, lat): 1.5, 2.5") == "lat/lon (lon, lat): 1.5°E, 2.5°N"
}

test "limits in brackets are a note" {
  top = "Lon [-180, 180], Lat [-90, 90]\n"
  expect with_latitude_first("{top}1.5, 2.5") == "{top}1.5°E, 2.5°N"
}

test "labels with their own values aren't a heading" {
  top = "Lon (-74.0060), Lat (40.7128 N)\n"
  expect outcome("{top}1.111, 2.222") == "{top}1.111, 2.222 <ambiguous 1.111, 2.222>"

  // No pair is found on their line, so they're still its column names.
  expect with_latitude_first("{top}1.111, 2.222") == "{top}1.111, 2.222 <refused 1.111, 2.222>"
  expect outcome("40.7 N latitude; longitude 74.0 W") == "40.7°N latitude; longitude 74.0°W"
}

test "a clause that ends in long doesn't take the next one's label" {
  top = each("It was long; ", "It was long (3 hours), ")
  expect outcome("{top}lat 40.7, lon -74.0") == "{top}lat 40.7°N, lon 74.0°W"
  expect outcome("{top}latitude and longitude: 40.7, -74.0")
    == "{top}latitude and longitude: 40.7°N, 74.0°W"
}

test "a number after a heading doesn't take its second label" {
  text = "lon;lat of 3 sites\nParis;2.2945;48.8584"
  expect with_latitude_first(text) == "{text} <refused 2.2945;48.8584>"
}

test "a heading with a note still covers the pair before it" {
  expect with_latitude_first("1.5, 2.5 lon/lat (WGS84) is it")
    == "1.5°E, 2.5°N lon/lat (WGS84) is it"
}

test "a heading reaches past CR CR LF, which is one line break" {
  expect with_latitude_first("lon,lat\r\r\n2.2945,48.8584\r\r\n")
    == "lon,lat\r\r\n2.2945°E, 48.8584°N\r\r\n"
}
