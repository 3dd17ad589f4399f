// A heading before its pairs: how far it reaches, and when it only vetoes an order.

import ../helpers/outcomes { gives_no_order, meanings, outcome, with_latitude_first }

test "a table's numbers stay in their columns, though each row starts with a name" {
  text = "name,lon,lat\nSydney,151.2093,-33.8688\nNYC,-74.0060,40.7128"
  top = "name,lon,lat\nSydney,151.2093°E, 33.8688°S\n"
  expect outcome(text) == "{top}NYC,-74.0060,40.7128 <ambiguous -74.0060,40.7128>"
  expect outcome(text, :latitude_first) == "{top}NYC,-74.0060,40.7128 <refused -74.0060,40.7128>"
  expect outcome(text, :longitude_first) == "{top}NYC,74.0060°W, 40.7128°N"
}

test "a heading's order outranks the signed style's" {
  top = "name\tlon\tlat\nSydney\t151.2093\t-33.8688\n"
  expect outcome("{top}NYC\t74.0060W\t40.7128N", none, :signed(:latitude_first))
    == "{top}NYC\t-74.0060\t40.7128"
}

test "a heading in a sentence counts up to a blank line" {
  top = "The longitude and latitude of the camp are -74.0060, 40.7128\n\n"
  expect outcome("{top}Car: 48.8584, 2.2945", :latitude_first)
    == "{top}Car: 48.8584°N, 2.2945°E <refused -74.0060, 40.7128>"
}

test "a distant heading doesn't make a location of other numbers" {
  text = "lat/lon\nRooms 40, 74 and serials 123.456, 789.012"
  expect with_latitude_first(text) == text
}

test "a heading reaches past CR CR LF, which is one line break" {
  expect with_latitude_first("lon,lat\r\r\n2.2945,48.8584\r\r\n")
    == "lon,lat\r\r\n2.2945°E, 48.8584°N\r\r\n"
}

test "a heading covers the rows below it, up to a blank line" {
  expect meanings("lon,lat\n1.5,2.5\n3.5,4.5\n\n5.5,6.5") == "2.5, 1.5 | 4.5, 3.5 | ambiguous"
}

test "a heading doesn't make a pair of one angle's degrees and minutes" {
  expect meanings("lat/lon: 40 42, 74 10") == ""
}

test "one word is enough to stop a heading from giving an order" {
  expect gives_no_order("lon/lat Paris ")
}
