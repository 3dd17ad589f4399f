// A heading inside an aside, which is the brackets right after a pair.

import mapcoords { Order, Style, rewrite }
import ../helpers/ordered_pairs { OrderedPair, heading }
import ../helpers/outcomes { meanings, outcome, refuses, with_latitude_first }

const south_west = "Lat (°S), Lon (°W)\n"

test "a heading further inside the brackets can veto the pair's order, but doesn't supply one" {
  text = "2.2945, 48.8584 (in lon, lat order)"
  expect refuses(text, "2.2945, 48.8584", :latitude_first)
  expect outcome(text) == "{text} <ambiguous 2.2945, 48.8584>"
  expect outcome("151.2093, -33.8688 (in lon, lat order)")
    == "151.2093°E, 33.8688°S (in lon, lat order)"
}

table Aside | text: Str {
  sentence  | "in # order"
  datum     | "WGS84, #"
  colon     | "order: #"
  nested    | "from the GPS (#)"
  number    | "2 of 3, as #"
}

test "a heading further inside the brackets does for its pair just what column names would" (
  sample: OrderedPair,
  aside: Aside,
  order: Order,
  style: Style,
  convention: Order?,
) {
  top = each("", "lat/lon\n", "lon,lat\nA 1\n", "Lat (°S), Lon\n")
  names = if order == :latitude_first { "a_lat,a_lon\n" } else { "a_lon,a_lat\n" }
  under_names = rewrite("{top}{names}{sample.text}", style, convention)
  written = under_names.text.trim_prefix("{top}{names}")

  // Like the line of names, "Paris" stops a heading above from supplying the order.
  layout = each("@ (#)", "@[#] today", "(@) (#)", "@, (#)", "@ - [#]", "@: (#) 12")
  around = "{top}Paris\n{layout.replace("#", aside.text.replace("#", heading(order)))}"
  result = rewrite(around.replace("@", sample.text), style, convention)
  expect result.text == around.replace("@", written)
  expect result.refused.size == under_names.refused.size
  expect result.ambiguous.size == under_names.ambiguous.size
}

test "it gets a pair refused if it opposes the heading in force, or its notes say west" {
  pair = "2.2945, 48.8584"
  expect refuses("lat/lon{each(": ", "\n")}{pair} (in lon, lat order)", pair)
  expect refuses("{pair} (in lon (°W), lat order)", pair, :longitude_first)
  expect outcome("lon/lat: {pair} (in lon, lat order)")
    == "lon/lat: 2.2945°E, 48.8584°N (in lon, lat order)"
}

test "it says nothing of a pair with labels, or one that its brackets aren't right after" {
  rest = each(" near (in lon, lat order)", "; (in lon, lat order)", "\n(in lon, lat order)")
  expect with_latitude_first("2.2945, 48.8584{rest}") == "2.2945°N, 48.8584°E{rest}"
  expect outcome("lat 48.5, lon 2.5 (in lon, lat order)")
    == "lat 48.5°N, lon 2.5°E (in lon, lat order)"
}

test "nor if its brackets hold a pair" {
  expect with_latitude_first("48.8584, 2.2945 (or as lon/lat: 2.2945, 48.8584)")
    == "48.8584°N, 2.2945°E (or as lon/lat: 2.2945°E, 48.8584°N)"
}

test "a heading in the brackets after a pair cancels no south or west, but a blank line does" {
  pair = "33.8688, 120.6693"
  top = "{south_west}A {pair} {each("(in lat, lon order)", "(lat, lon) is the camp")}\n"
  expect outcome("{top}B {pair}") == "{top}B {pair} <refused {pair}> <refused {pair}>"
  expect outcome("{top}\nB {pair}") == "{top}\nB 33.8688°N, 120.6693°E <refused {pair}>"
}

table Before | text: Str {
  plain      | "A 33.8688, 120.6693"
  lettered   | "33 52 08 S 120 40 09 W"
  labeled    | "33.8688 lat, 120.6693 lon"
  two_lines  | "33.8688,\n120.6693"
  bracketed  | "(33.8688, 120.6693),"
  crowd      | "33.8688, 120.6693, 10.5000"
}

table WithHeading | text: Str {
  verb            | "(lat, lon) is the camp"
  colon           | "[lat/lon]:"
  sentence        | "(in lat, lon order)"
  number          | "(2, lat, lon)"
  numbers         | "(in lat, lon order, like rows 2, 3)"
  nested          | "(from the GPS (LatLng))"
  twice           | "(not lon, lat but lat, lon)"
  second          | "(N, E) (lat, lon) is the camp"
}

test "no such heading lets a later pair be north and east, on its own line or below" {
  top = each(south_west, "lat_S,lon_W\n", "Site\t°S\t°W\n")
  between = each("\n", "\nB ", " ", ", ", " near ")
  text = "{top}{each(Before.all).text} {each(WithHeading.all).text}{between}17.5334, 149.5667"
  expect (text, outcome(text).ends_with("<refused 17.5334, 149.5667>")) == (text, true)
}

test "nor after two whole numbers that a heading has made a pair of" {
  text = "Lat (°S), Lon: 33, 120 (in lat, lon order)\nB 17.5334, 149.5667"
  expect outcome(text) == "{text} <refused 33, 120> <refused 17.5334, 149.5667>"
}

test "one that isn't in such brackets, or shares them with a pair, still cancels them" {
  rest = each(
    "33.8688, 120.6693 (or as lat/lon: 1.5, 2.5)",
    "33.8688, 120.6693 (lat/lon: 1, 2)",
    "33.8688, 120.6693 (1.5N 2.5E in lat, lon order)",
    "33.8688, 120.6693 (a lat) in lat, lon order",
    "33.8688, 120.6693 near (in lat, lon order)",
    "33.8688, 120.6693; (in lat, lon order)",
    "33.8688, 120.6693\n(in lat, lon order)",
    "33.8688 (in lat, lon order)",
  )

  expect outcome("{south_west}A {rest}\nB 17.5334, 149.5667").contains("B 17.5334°N, 149.5667°E")
}

test "a heading further inside a pair's brackets still starts the order afresh" {
  expect outcome("lon,lat\nA 1N 2E (in lat, lon order)\nB 17.5334, 149.5667")
    .contains("B 17.5334°N, 149.5667°E")
}

test "a wrapped heading in an aside cancels no south or west either" {
  top = "{south_west}A 33.8688, 120.6693 (in lat,\nlon order)\nB 17.5334, 149.5667\n\n"
  text = "{top}C 17.5334, 149.5667"
  expect outcome(text)
    == "{top}C 17.5334°N, 149.5667°E <refused 33.8688, 120.6693> <refused 17.5334, 149.5667>"
  expect meanings(text) == "unclear_grouping | unclear_grouping | 17.5334, 149.5667"
}
