// A heading right after a pair, which is usually in brackets.

import mapcoords { Order, Style, find, rewrite }
import ../helpers/ordered_pairs { OrderedPair, heading }
import ../helpers/outcomes { meanings, outcome, refuses, with_latitude_first }

test "it covers the pair, though a colon or the like follows" {
  rest = each(
    "(lon, lat) was the tower",
    "(lon, lat) is the tower",
    "(lon, lat): the tower",
    "(lon, lat of the tower)",
    "(lon, lat) is 300 to 330 m high",
  )

  expect with_latitude_first("2.2945, 48.8584 {rest}") == "2.2945°E, 48.8584°N {rest}"
}

test "if another pair comes straight after, both are refused" {
  text = "2.2945, 48.8584 (lon, lat): 2.3000, 48.9000"
  expect with_latitude_first(text) == "{text} <refused 2.2945, 48.8584> <refused 2.3000, 48.9000>"
}

test "with a colon, it still gives its order to the lines below" {
  expect with_latitude_first("1.5, 2.5 (lon, lat):\n3.5, 4.5")
    == "1.5°E, 2.5°N (lon, lat):\n3.5°E, 4.5°N"
  expect with_latitude_first("1.5, 2.5 (lon, lat) is it\nB 3.333, 4.444")
    == "1.5°E, 2.5°N (lon, lat) is it\nB 3.333, 4.444 <refused 3.333, 4.444>"
}

test "a pair between two headings that disagree is refused" {
  expect refuses("lat/lon\n2.2945, 48.8584 (lon, lat)", "2.2945, 48.8584")
}

test "a heading that plainly opens the next pair is still only that pair's" {
  expect outcome("(lat, lon): 1.5, 2.5; (lon, lat): 3.5, 4.5")
    == "(lat, lon): 1.5°N, 2.5°E; (lon, lat): 3.5°E, 4.5°N"
  expect outcome("lat/lon: 1.5, 2.5 (lon/lat: 2.5, 1.5)")
    == "lat/lon: 1.5°N, 2.5°E (lon/lat: 2.5°E, 1.5°N)"
  expect outcome("1.5 to 2.5 (lon, lat): 3.5, 4.5") == "1.5 to 2.5 (lon, lat): 3.5°E, 4.5°N"
  expect outcome("1.5\n2.5 (lon, lat): 3.5, 4.5") == "1.5\n2.5 (lon, lat): 3.5°E, 4.5°N"
}

table Layout | text: Str {
  round      | "@ (#)"
  square     | "@[#]"
  padded     | "@ ( # )"
  noted      | "@ (# (WGS84))"
  wrapped    | "(@) (#)"
  comma      | "@, (#)"
  dash       | "@ - [#]"
}

table Link | text: Str {
  space    | " "
  is_word  | " is "
  of_word  | " of "
  colon    | ": "
  equals   | " = "
}

fn Layout.around(self, sample: OrderedPair, order: Order) -> Text {
  @text.replace("@", sample.text).replace("#", heading(order))
}

test "a pair is read in its heading's order or refused, whatever is before and after them" (
  sample: OrderedPair,
  layout: Layout,
  link: Link,
  order: Order,
  order_above: Order?,
  convention: Order?,
) {
  top = order_above.map(above => "{heading(above)}\n") else ""
  text = "{top}{layout.around(sample, order)}{link.text}{each("the tower", "12 km", "", "\n")}"
  [found] = find(text, convention) else panic("there's one pair")
  if (sample.order else order) == order and (order_above else order) == order {
    expect found.reading is :position(_, read_order, :clues) and read_order == order
  } else {
    expect found.reading is :refused(_)
  }
}

test "a pair is written as it would be with its heading in front" (
  sample: OrderedPair,
  link: Link,
  order: Order,
  style: Style,
  convention: Order?,
) {
  top = "{heading(order)}: "
  written = rewrite("{top}{sample.text}", style).text.trim_prefix(top)
  rest = " ({heading(order)}){link.text}the tower"
  expect rewrite("{sample.text}{rest}", style, convention).text == "{written}{rest}"
}

test "a heading in brackets between two pairs on a line gets both refused" (
  sample: OrderedPair,
  layout: Layout,
  link: Link,
  order: Order,
  convention: Order?,
) {
  next = each("2.3000, 48.9000", "2.3N 48.9E", "(2.3, 48.9)")
  text = "{each("", "lat/lon: ")}{layout.around(sample, order)}{link.text}{next}"
  result = rewrite(text, :decimal_degrees, convention)
  expect result.text == text and result.refused.size == 2
}

test "a heading without brackets isn't overruled by an earlier one either" {
  expect refuses("lat/lon\n2.2945, 48.8584 lon/lat", "2.2945, 48.8584")
}

test "one with a colon or a pair after it is still only about what follows" {
  top = "lat/lon: 1.5°N, 2.5°E lon/lat"
  expect outcome("lat/lon: 1.5, 2.5 lon/lat:\n3.5, 4.5") == "{top}:\n3.5°E, 4.5°N"
  expect outcome("lat/lon: 1.5, 2.5 lon/lat 3.5, 4.5") == "{top} 3.5°E, 4.5°N"
}

test "no pair is read against a heading that ends its line or clause, whatever is above" (
  sample: OrderedPair,
  order: Order,
  order_above: Order?,
  convention: Order?,
) {
  top = order_above.map(above => "{heading(above)}{each("\n", ": ", "\nParis ")}") else ""
  rest = each("", "\n", " today", " (WGS84)", " 12")
  text = "{top}{sample.text}{each(" ", "\t", ", ", " - ")}{heading(order)}{rest}"
  for found in find(text, convention) {
    if found.reading is :position(_, read_order, _) { expect (text, read_order) == (text, order) }
  }
}

test "a heading that only covers a pair changes nothing for the rows below" (
  sample: OrderedPair,
  layout: Layout,
  order: Order,
  convention: Order?,
) {
  top = each("", "lon,lat\n", "lat/lon: ", "Lat (°S), Lon\n", "a_lon,a_lat\n", "lon,lat\nA ")
  rows = "\n2.3000, 48.9000\nB 2.3000, 48.9000"
  covered = find("{top}{layout.around(sample, order)}{rows}", convention)
  plain = find("{top}{sample.text}{rows}", convention)
  expect covered[1..].map(found => found.reading) == plain[1..].map(found => found.reading)
}

test "a heading that covers the pair before it says nothing of later ones" {
  expect with_latitude_first("1.5, 2.5 (lon, lat)\nB 3.333, 4.444")
    == "1.5°E, 2.5°N (lon, lat)\nB 3.333°N, 4.444°E"
}

test "a heading between two pairs may be about the rows below" {
  text = "1.111, 2.222 lon/lat 3.333, 4.444\n5.555, 6.666"
  expect with_latitude_first(text)
    == "{text} <refused 1.111, 2.222> <refused 3.333, 4.444> <refused 5.555, 6.666>"
}

test "a heading with a note still covers the pair before it" {
  expect with_latitude_first("1.5, 2.5 lon/lat (WGS84) is it")
    == "1.5°E, 2.5°N lon/lat (WGS84) is it"
}

test "each pair follows its own heading" {
  expect meanings("lon/lat: 1, 2 lat/lon: 3, 4") == "2, 1 | 3, 4"
  expect meanings("1.5, 2.5 (lon, lat)\n3.5, 4.5 (lat, lon)\n5.5, 6.5")
    == "2.5, 1.5 | 3.5, 4.5 | ambiguous"
}

test "a heading in brackets keeps the pair before it unless a pair comes straight after" {
  top = "1.5°E, 2.5°N (lon, lat): "
  expect outcome("1.5, 2.5 (lon, lat): 3.5 to 4.5") == "{top}3.5 to 4.5"
  expect outcome("1.5, 2.5 (lon, lat): - 3.5, 4.5") == "{top}- 3.5°E, 4.5°N"
}
