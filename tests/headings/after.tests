// A heading right after a pair, which is usually in brackets.

import mapcoords { Order, Style, find, rewrite }
import ../helpers/outcomes { outcome, refuses, with_latitude_first }

test "it covers the pair, though a colon or the like follows" {
  rest = each(
    "(lon, lat) was the tower",
    "(lon, lat) is the tower",
    "(lon, lat): the tower",
    "(lon, lat of the tower)",
    "(lon, lat) is 300 to 330 m high",
  )

  expect with_latitude_first("2.2945, 48.8584 {rest}") == "2.2945°E, 48.8584°N {rest}"
}

test "if another pair comes straight after, both are refused" {
  text = "2.2945, 48.8584 (lon, lat): 2.3000, 48.9000"
  expect with_latitude_first(text) == "{text} <refused 2.2945, 48.8584> <refused 2.3000, 48.9000>"
}

test "with a colon, it still gives its order to the lines below" {
  expect with_latitude_first("1.5, 2.5 (lon, lat):\n3.5, 4.5")
    == "1.5°E, 2.5°N (lon, lat):\n3.5°E, 4.5°N"
  expect with_latitude_first("1.5, 2.5 (lon, lat) is it\nB 3.333, 4.444")
    == "1.5°E, 2.5°N (lon, lat) is it\nB 3.333, 4.444 <refused 3.333, 4.444>"
}

test "its notes of south or west count for the pair" {
  heading = each("(lon (°W), lat)", "(lon, lat) (°W, °N)")
  expect refuses("122.4194, 37.7749 {heading}: the pier", "122.4194, 37.7749")
}

test "a pair between two headings that disagree is refused" {
  expect refuses("lat/lon\n2.2945, 48.8584 (lon, lat)", "2.2945, 48.8584")
}

test "a heading that plainly opens the next pair is still only that pair's" {
  expect outcome("(lat, lon): 1.5, 2.5; (lon, lat): 3.5, 4.5")
    == "(lat, lon): 1.5°N, 2.5°E; (lon, lat): 3.5°E, 4.5°N"
  expect outcome("lat/lon: 1.5, 2.5 (lon/lat: 2.5, 1.5)")
    == "lat/lon: 1.5°N, 2.5°E (lon/lat: 2.5°E, 1.5°N)"
  expect outcome("1.5 to 2.5 (lon, lat): 3.5, 4.5") == "1.5 to 2.5 (lon, lat): 3.5°E, 4.5°N"
  expect outcome("1.5\n2.5 (lon, lat): 3.5, 4.5") == "1.5\n2.5 (lon, lat): 3.5°E, 4.5°N"
}

// `order` is the one that its letters or its size give it.
table Sample     | text: Str            | order: Order? {
  either_way     | "2.2945, 48.8584"    | none
  short          | "2.5; 48.5"          | none
  with_minutes   | "2°17' 48°51'"       | none
  two_lines      | "2.2945,\n48.8584"   | none
  by_size        | "-33.8688, 151.2093" | :latitude_first
  by_letter      | "74.0060W 40.7128N"  | :longitude_first
  lettered_lines | "40.7128N\n74.0060W" | :latitude_first
}

table Layout | text: Str {
  round      | "@ (#)"
  square     | "@[#]"
  padded     | "@ ( # )"
  noted      | "@ (# (WGS84))"
  wrapped    | "(@) (#)"
  comma      | "@, (#)"
  dash       | "@ - [#]"
}

table Link | text: Str {
  space    | " "
  is_word  | " is "
  of_word  | " of "
  colon    | ": "
  equals   | " = "
}

fn heading(order: Order) -> Str {
  if order == :latitude_first { "lat, lon" } else { "lon/lat" }
}

fn Layout.around(self, sample: Sample, order: Order) -> Text {
  @text.replace("@", sample.text).replace("#", heading(order))
}

test "a pair is read in its heading's order or refused, whatever is before and after them" (
  sample: Sample,
  layout: Layout,
  link: Link,
  order: Order,
  order_above: Order?,
  convention: Order?,
) {
  top = order_above.map(above => "{heading(above)}\n") else ""
  text = "{top}{layout.around(sample, order)}{link.text}{each("the tower", "12 km", "", "\n")}"
  [found] = find(text, convention) else panic("there's one pair")
  if (sample.order else order) == order and (order_above else order) == order {
    expect found.reading is :position(_, read_order, :clues) and read_order == order
  } else {
    expect found.reading is :refused(_)
  }
}

test "a pair is written as it would be with its heading in front" (
  sample: Sample,
  link: Link,
  order: Order,
  style: Style,
  convention: Order?,
) {
  top = "{heading(order)}: "
  written = rewrite("{top}{sample.text}", style).text.trim_prefix(top)
  rest = " ({heading(order)}){link.text}the tower"
  expect rewrite("{sample.text}{rest}", style, convention).text == "{written}{rest}"
}

test "a heading in brackets between two pairs on a line gets both refused" (
  sample: Sample,
  layout: Layout,
  link: Link,
  order: Order,
  convention: Order?,
) {
  next = each("2.3000, 48.9000", "2.3N 48.9E", "(2.3, 48.9)")
  text = "{each("", "lat/lon: ")}{layout.around(sample, order)}{link.text}{next}"
  result = rewrite(text, :decimal_degrees, convention)
  expect result.text == text and result.refused.size == 2
}

test "a heading without brackets isn't overruled by an earlier one either" {
  expect refuses("lat/lon\n2.2945, 48.8584 lon/lat", "2.2945, 48.8584")
}

test "one with a colon or a pair after it is still only about what follows" {
  top = "lat/lon: 1.5°N, 2.5°E lon/lat"
  expect outcome("lat/lon: 1.5, 2.5 lon/lat:\n3.5, 4.5") == "{top}:\n3.5°E, 4.5°N"
  expect outcome("lat/lon: 1.5, 2.5 lon/lat 3.5, 4.5") == "{top} 3.5°E, 4.5°N"
}

test "no pair is read against a heading that ends its line or clause, whatever is above" (
  sample: Sample,
  order: Order,
  order_above: Order?,
  convention: Order?,
) {
  top = order_above.map(above => "{heading(above)}{each("\n", ": ", "\nParis ")}") else ""
  rest = each("", "\n", " today", " (WGS84)", " 12")
  text = "{top}{sample.text}{each(" ", "\t", ", ", " - ")}{heading(order)}{rest}"
  for found in find(text, convention) {
    if found.reading is :position(_, read_order, _) { expect (text, read_order) == (text, order) }
  }
}

test "a heading that only covers a pair changes nothing for the rows below" (
  sample: Sample,
  layout: Layout,
  order: Order,
  convention: Order?,
) {
  top = each("", "lon,lat\n", "lat/lon: ", "Lat (°S), Lon\n", "a_lon,a_lat\n", "lon,lat\nA ")
  rows = "\n2.3000, 48.9000\nB 2.3000, 48.9000"
  covered = find("{top}{layout.around(sample, order)}{rows}", convention)
  plain = find("{top}{sample.text}{rows}", convention)
  expect covered[1..].map(found => found.reading) == plain[1..].map(found => found.reading)
}

test "a heading further inside the brackets can veto the pair's order, but doesn't supply one" {
  text = "2.2945, 48.8584 (in lon, lat order)"
  expect refuses(text, "2.2945, 48.8584", :latitude_first)
  expect outcome(text) == "{text} <ambiguous 2.2945, 48.8584>"
  expect outcome("151.2093, -33.8688 (in lon, lat order)")
    == "151.2093°E, 33.8688°S (in lon, lat order)"
}

table Remark | text: Str {
  sentence   | "in # order"
  datum      | "WGS84, #"
  colon      | "order: #"
  nested     | "from the GPS (#)"
  number     | "2 of 3, as #"
}

test "a heading further inside the brackets does for its pair just what column names would" (
  sample: Sample,
  remark: Remark,
  order: Order,
  style: Style,
  convention: Order?,
) {
  top = each("", "lat/lon\n", "lon,lat\nA 1\n", "Lat (°S), Lon\n")
  names = if order == :latitude_first { "a_lat,a_lon\n" } else { "a_lon,a_lat\n" }
  under_names = rewrite("{top}{names}{sample.text}", style, convention)
  written = under_names.text.trim_prefix("{top}{names}")

  // Like the line of names, "Paris" stops a heading above from supplying the order.
  layout = each("@ (#)", "@[#] today", "(@) (#)", "@, (#)", "@ - [#]", "@: (#) 12")
  around = "{top}Paris\n{layout.replace("#", remark.text.replace("#", heading(order)))}"
  result = rewrite(around.replace("@", sample.text), style, convention)
  expect result.text == around.replace("@", written)
  expect result.refused.size == under_names.refused.size
  expect result.ambiguous.size == under_names.ambiguous.size
}

test "it gets a pair refused if it opposes the heading in force, or its notes say west" {
  pair = "2.2945, 48.8584"
  expect refuses("lat/lon{each(": ", "\n")}{pair} (in lon, lat order)", pair)
  expect refuses("{pair} (in lon (°W), lat order)", pair, :longitude_first)
  expect outcome("lon/lat: {pair} (in lon, lat order)")
    == "lon/lat: 2.2945°E, 48.8584°N (in lon, lat order)"
}

test "it says nothing of a pair with labels, or one that its brackets aren't right after" {
  rest = each(" near (in lon, lat order)", "; (in lon, lat order)", "\n(in lon, lat order)")
  expect with_latitude_first("2.2945, 48.8584{rest}") == "2.2945°N, 48.8584°E{rest}"
  expect outcome("lat 48.5, lon 2.5 (in lon, lat order)")
    == "lat 48.5°N, lon 2.5°E (in lon, lat order)"
}

test "nor if its brackets hold a pair" {
  expect with_latitude_first("48.8584, 2.2945 (or as lon/lat: 2.2945, 48.8584)")
    == "48.8584°N, 2.2945°E (or as lon/lat: 2.2945°E, 48.8584°N)"
}
