// What later lines in a paragraph do to an order, a south or a west from above.

import mapcoords { Order, rewrite }
import ../helpers/outcomes { outcome, refuses, with_latitude_first }

const south_west = "Lat (°S), Lon (°W)\n"

test "column names don't cancel a heading's south and west, but a blank line does" {
  table_text = "site,gps_lat,gps_lon\nA,"
  expect refuses("{south_west}{table_text}33.8688,120.6693", "33.8688,120.6693")
  expect outcome("{south_west}\n{table_text}33.8688,120.6693")
    == "{south_west}\n{table_text}33.8688°N, 120.6693°E"
}

test "nor does a heading that only covers the pair before it" {
  pair = "33.8688, 120.6693"
  text = "{south_west}{each("A ", "")}{pair} (lat, lon)\nB {pair}"
  expect outcome(text) == "{text} <refused {pair}> <refused {pair}>"
}

test "a covered pair follows its own heading, and the next row follows the table's" {
  text = "name,lon,lat\nA,48.8584,2.2945 (lat, lon)\nB,2.2945,48.8584"
  top = "name,lon,lat\nA,48.8584°N, 2.2945°E (lat, lon)\n"
  expect outcome(text, :latitude_first) == "{top}B,2.2945,48.8584 <refused 2.2945,48.8584>"
  expect outcome(text, :longitude_first) == "{top}B,2.2945°E, 48.8584°N"
}

test "column names that oppose an earlier order get the later pairs refused" {
  rest = "\nat that latitude, a long day\n2.2945,48.8584"
  convention: Order? = each(none, :latitude_first, :longitude_first)
  expect outcome("lon,lat\n151.2093,-33.8688{rest}", convention)
    == "lon,lat\n151.2093°E, 33.8688°S{rest} <refused 2.2945,48.8584>"
}

test "where the orders are opposed, letters don't help, but labels or a pair's own heading do" {
  top = "lon,lat\na_lat,a_lon\n"
  pair = each("48.5N 2.5E", "2.5E 48.5N")
  expect refuses("{top}{pair}", pair)
  expect outcome("{top}lat 48.5, lon 2.5") == "{top}lat 48.5°N, lon 2.5°E"
  expect outcome("{top}48.500,\n2.5 (lat, lon)") == "{top}48.500°N,\n2.5°E (lat, lon)"
}

test "a heading without brackets that opposes the one in force may be about the next line" {
  text = "lat/lon: 48.5, 2.5, lon/lat{each("\n2.5, 48.5", " 2.5,\n48.5")}"
  result = rewrite(text, :decimal_degrees, each(Order.all))
  expect result.text == text and result.refused.size == 2
}

test "the next heading takes over, unless it only covers the pair before it" {
  expect with_latitude_first("lon/lat\nlat/lon\nA 1.111, 2.222")
    == "lon/lat\nlat/lon\nA 1.111°N, 2.222°E"
  expect with_latitude_first("lon/lat\nA 1.5, 2.5 (lat, lon)\nB 3.333, 4.444")
    == "lon/lat\nA 1.5°N, 2.5°E (lat, lon)\nB 3.333, 4.444 <refused 3.333, 4.444>"
}
