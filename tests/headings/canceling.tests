// What later lines in a paragraph do to an order, a south or a west from above.

import mapcoords { Order, rewrite }
import ../helpers/outcomes { outcome, refuses }

const south_west = "Lat (°S), Lon (°W)\n"

test "column names don't cancel a heading's south and west, but a blank line does" {
  table_text = "site,gps_lat,gps_lon\nA,"
  expect refuses("{south_west}{table_text}33.8688,120.6693", "33.8688,120.6693")
  expect outcome("{south_west}\n{table_text}33.8688,120.6693")
    == "{south_west}\n{table_text}33.8688°N, 120.6693°E"
}

test "nor does a heading that only covers the pair before it" {
  pair = "33.8688, 120.6693"
  text = "{south_west}{each("A ", "")}{pair} (lat, lon)\nB {pair}"
  expect outcome(text) == "{text} <refused {pair}> <refused {pair}>"
}

test "a covered pair follows its own heading, and the next row follows the table's" {
  text = "name,lon,lat\nA,48.8584,2.2945 (lat, lon)\nB,2.2945,48.8584"
  top = "name,lon,lat\nA,48.8584°N, 2.2945°E (lat, lon)\n"
  expect outcome(text, :latitude_first) == "{top}B,2.2945,48.8584 <refused 2.2945,48.8584>"
  expect outcome(text, :longitude_first) == "{top}B,2.2945°E, 48.8584°N"
}

test "column names that oppose an earlier order get the later pairs refused" {
  rest = "\nat that latitude, a long day\n2.2945,48.8584"
  convention: Order? = each(none, :latitude_first, :longitude_first)
  expect outcome("lon,lat\n151.2093,-33.8688{rest}", convention)
    == "lon,lat\n151.2093°E, 33.8688°S{rest} <refused 2.2945,48.8584>"
}

test "where the orders are opposed, letters don't help, but labels or a pair's own heading do" {
  top = "lon,lat\na_lat,a_lon\n"
  pair = each("48.5N 2.5E", "2.5E 48.5N")
  expect refuses("{top}{pair}", pair)
  expect outcome("{top}lat 48.5, lon 2.5") == "{top}lat 48.5°N, lon 2.5°E"
  expect outcome("{top}48.500,\n2.5 (lat, lon)") == "{top}48.500°N,\n2.5°E (lat, lon)"
}

test "a heading without brackets that opposes the one in force may be about the next line" {
  text = "lat/lon: 48.5, 2.5, lon/lat{each("\n2.5, 48.5", " 2.5,\n48.5")}"
  result = rewrite(text, :decimal_degrees, each(Order.all))
  expect result.text == text and result.refused.size == 2
}

test "a heading in the brackets after a pair cancels no south or west, but a blank line does" {
  pair = "33.8688, 120.6693"
  top = "{south_west}A {pair} {each("(in lat, lon order)", "(lat, lon) is the camp")}\n"
  expect outcome("{top}B {pair}") == "{top}B {pair} <refused {pair}> <refused {pair}>"
  expect outcome("{top}\nB {pair}") == "{top}\nB 33.8688°N, 120.6693°E <refused {pair}>"
}

table Before | text: Str {
  plain      | "A 33.8688, 120.6693"
  lettered   | "33 52 08 S 120 40 09 W"
  labeled    | "33.8688 lat, 120.6693 lon"
  two_lines  | "33.8688,\n120.6693"
  bracketed  | "(33.8688, 120.6693),"
  crowd      | "33.8688, 120.6693, 10.5000"
}

table Remark | text: Str {
  verb       | "(lat, lon) is the camp"
  colon      | "[lat/lon]:"
  sentence   | "(in lat, lon order)"
  number     | "(2, lat, lon)"
  numbers    | "(in lat, lon order, like rows 2, 3)"
  nested     | "(from the GPS (LatLng))"
  twice      | "(not lon, lat but lat, lon)"
  second     | "(N, E) (lat, lon) is the camp"
}

test "no such heading lets a later pair be north and east, on its own line or below" {
  top = each(south_west, "lat_S,lon_W\n", "Site\t°S\t°W\n")
  between = each("\n", "\nB ", " ", ", ", " near ")
  text = "{top}{each(Before.all).text} {each(Remark.all).text}{between}17.5334, 149.5667"
  expect (text, outcome(text).ends_with("<refused 17.5334, 149.5667>")) == (text, true)
}

test "nor after two whole numbers that a heading has made a pair of" {
  text = "Lat (°S), Lon: 33, 120 (in lat, lon order)\nB 17.5334, 149.5667"
  expect outcome(text) == "{text} <refused 33, 120> <refused 17.5334, 149.5667>"
}

test "one that isn't in such brackets, or shares them with a pair, still cancels them" {
  rest = each(
    "33.8688, 120.6693 (or as lat/lon: 1.5, 2.5)",
    "33.8688, 120.6693 (lat/lon: 1, 2)",
    "33.8688, 120.6693 (1.5N 2.5E in lat, lon order)",
    "33.8688, 120.6693 (a lat) in lat, lon order",
    "33.8688, 120.6693 near (in lat, lon order)",
    "33.8688, 120.6693; (in lat, lon order)",
    "33.8688, 120.6693\n(in lat, lon order)",
    "33.8688 (in lat, lon order)",
  )

  expect outcome("{south_west}A {rest}\nB 17.5334, 149.5667").contains("B 17.5334°N, 149.5667°E")
}

test "a heading further inside a pair's brackets still starts the order afresh" {
  expect outcome("lon,lat\nA 1N 2E (in lat, lon order)\nB 17.5334, 149.5667")
    .contains("B 17.5334°N, 149.5667°E")
}
