// Builds texts from headings, column names, words, pairs and blank lines, and works out what should
// become of each pair from what was put above it.

import mapcoords { Order, Style, find, format, rewrite }
import ../helpers/ordered_pairs { heading }

table Words | text: Str {
  name      | "Sydney,"
  column    | "Le Havre\t"
  sentence  | "of the camp are "
  quoted    | "\"Zürich\", "
  line      | "all from memory\n"
  full_line | "Surveyed in 2024.\r\n"
  link      | "https://maps.example/a "
  price     | "$12.50 | "
}

table Link  | text: Str {
  comma     | ","
  semicolon | ";"
  slash     | "/"
  tab       | "\t"
  and_word  | " and "
}

table Note | text: Str {
  absent   | ""
  datum    | " (WGS84)"
  numbered | " (WGS 84, EPSG:4326)"
  unit     | "[deg]"
  letters  | " (°N or °E)"
  spacing  | " (0.5 grid)"
  range    | " (-180 to 180)"
  nested   | " (degrés (Sam's GPS))"
}

table Between | text: Str {
  comma       | ","
  tab         | "\t"
  semicolon   | ";"
}

// What parts the cells of a line of names. Unlike the others, a bar parts no pair's numbers.
table CellBreak | text: Str {
  comma         | ","
  tab           | "\t"
  semicolon     | ";"
  bar           | "|"
  spaced_bar    | " | "
}

table Blank | text: Str {
  empty     | "\n"
  windows   | "\r\n"
  spaces    | " \t\n"
}

table Sample          | first: Str  | second: Str {
  latitude_by_size    | "-33.8688"  | "151.2093"
  longitude_by_size   | "-122.4194" | "37.7749"
  latitude_by_letter  | "40.7128N"  | "74.0060W"
  longitude_by_letter | "74°00'W"   | "40°42'N"
  either_way          | "2.2945"    | "48.8584"
  short               | "120.50"    | "13.75"
}

data Heading { order: Order, link: Link, latitude_note: Note, longitude_note: Note }

table Labels | latitude: Str | longitude: Str {
  short      | "Lat"         | "Lon"
  clipped    | "Lat"         | "Lng"
  everyday   | "Lat"         | "Long"
  full       | "Latitude"    | "Longitude"
  shouted    | "LAT"         | "LON"
}

// Ways to make a column's name from a label, none of which leaves a heading.
table Name   | text: Str {
  quoted     | "\"@\""
  snake      | "gps_@"
  camel      | "decimal@"
  accented   | "café@"
  spaced     | "Start @"
  dotted     | "geo.@.value"
  numbered   | "@1"
  possessive | "the @'s value"
}

// The cells on either side of the two that matter.
table Neighbors | before: Str                    | after: Str {
  absent        | ""                             | ""
  plain         | "id,name\t"                    | ";height"
  empty         | ",,"                           | ",,"
  lookalikes    | "along,flat,"                  | ",latte"
  lone_label    | "route_long_name,id,x_lat,id," | ""
  more_names    | ""                             | ",end_lon,end_lat,top_lon"
}

data Columns {
  order: Order,
  labels: Labels,
  latitude_name: Name,
  longitude_name: Name,
  between: CellBreak,
  neighbors: Neighbors,
}

type Part =
  | heading(Heading)
  | western_heading(Order)
  | columns(Columns)
  | western_columns(Order)
  | western_units
  | blank(Blank)
  | row(Words, Sample, Between)
  | covered_row(Words, Order)
  | labeled_row(Words, Order)

fn in_order(order: Order, latitude: Str, between: Str, longitude: Str) -> Text {
  match order {
    :latitude_first => "{latitude}{between}{longitude}"
    :longitude_first => "{longitude}{between}{latitude}"
  }
}

fn Heading.text(self) -> Text {
  in_order(@order, "Lat{@latitude_note.text}", @link.text, "Lon{@longitude_note.text}")
}

fn Columns.text(self) -> Text {
  latitude = @latitude_name.text.replace("@", @labels.latitude)
  longitude = @longitude_name.text.replace("@", @labels.longitude)
  "{@neighbors.before}{in_order(@order, latitude, @between.text, longitude)}{@neighbors.after}"
}

// All that's been said since the last blank line or heading.
data Said { orders: List<Order> = [], west: Bool = false }

type Fate = written(Text) | ambiguous | refused

// A pair after other words is read as it would be alone, and then has to agree with all that's
// said.
fn fate_of(pair: Str, said: Said, style: Style, convention: Order?) -> Fate {
  if said.west or Order.all.all(order => said.orders.has(order)) { return :refused }

  [alone] = find(pair, convention) else panic("each sample is a pair")
  :position(position, order, _) = alone.reading else {
    return if alone.reading is :refused(_) { :refused } else { :ambiguous }
  }

  usual = format(position, style)
  if said.orders.is_empty() { return :written(usual) }
  if not said.orders.has(order) { return :refused }

  usual_order: Order = if style is :signed(chosen) { chosen } else { :latitude_first }
  :written(if order == usual_order { usual } else { usual.split_text(", ").reversed().join(", ") })
}

test "no pair is read or written against the heading or the column names above it" (
  parts: List<Part>,
  style: Style,
  convention: Order?,
) {
  var text = "", expected = "", said = Said {}
  var ambiguous = List<Int>(), refused = List<Int>()
  for part in parts {
    var line = "", new_line: Text? = none
    match part {
      :heading(heading) => {
        said = Said { orders: [heading.order] }
        line = "{heading.text()}\n"
      }
      :western_heading(order) => {
        said = Said { orders: [order], west: true }
        line = "{in_order(order, "Lat (°N)", ", ", "Lon (°W)")}\n"
      }
      :columns(columns) => {
        said.orders.push(columns.order)
        line = "{columns.text()}\n"
      }
      :western_columns(order) => {
        said = Said { orders: said.orders + [order], west: true }
        line = "{in_order(order, "lat_N", ",", "lon_W")}\n"
      }
      :western_units => {
        said.west = true
        line = "Site\t°N\t°W\n"
      }
      :blank(blank) => {
        said = Said {}
        line = blank.text
      }
      :covered_row(words, order) => {
        line = "{words.text}1.5, 2.5 ({in_order(order, "lat", ", ", "lon")}).\n"
        if said.west {
          refused.push(text.size + words.text.size)
        } else {
          new_line = rewrite(line, style).text
        }
      }
      :labeled_row(words, order) => {
        line = "{words.text}{in_order(order, "lat 1.5N", ", ", "lon 2.5E")}.\n"
        new_line = rewrite(line, style).text
      }
      :row(words, sample, between) => {
        pair = "{sample.first}{between.text}{sample.second}"
        line = "{words.text}{pair}.\n"
        match fate_of(pair, said, style, convention) {
          :written(new_pair) => {
            is_kept = between == :tab or (between == :semicolon and not said.orders.is_empty())
            new_line =
              "{words.text}{new_pair.replace(", ", if is_kept { between.text } else { ", " })}.\n"
          }
          :ambiguous => ambiguous.push(text.size + words.text.size)
          :refused => refused.push(text.size + words.text.size)
        }
      }
    }

    text.add(line)
    expected.add(new_line else line)
  }

  result = rewrite(text, style, convention)
  expect result.text == expected
  expect result.ambiguous.map(pair => pair.start) == ambiguous
  expect result.refused.map(pair => pair.start) == refused

  finds = find(text, convention)
  expect finds.filter(found => found.reading is :refused(_)).map(found => found.start) == refused
}

test "a heading of any form gives the order of the pair right after it" (
  heading: Heading,
  convention: Order?,
) {
  top = "{heading.text()}{each("\n", ": ", " ")}"
  expect rewrite("{top}2.5;2.5", :decimal_degrees, convention).text
    == "{top}{in_order(heading.order, "2.5°N", ";", "2.5°E")}"
}

test "column names never give an order, even to the pair right under them" (columns: Columns) {
  text = "{columns.text()}{each("\n", "\r\n", "\r")}2.2945;48.8584"
  result = rewrite(text, :decimal_degrees)
  expect result.text == text and result.ambiguous.size == 1

  for convention in Order.all {
    [found] = find(text, convention) else panic("there's one pair")
    expect (found.reading is :refused(_)) == (convention != columns.order)
  }
}

// Cells that make a heading when one that ends with its label comes before one that starts with it.
table Cell     | text: Str            | is_only_label: Bool {
  bare         | "@"                  | true
  padded       | " @ "                | true
  noted        | "@ (WGS 84, deg)"    | true
  nested       | "@[deg (Sam's GPS)]" | true
  word_before  | "Start @"            | false
  word_after   | "@ Name"             | false
  after_a_note | "@ (deg) Name"       | false
}

test "a row is never read against its column names, unless a heading has two cells to itself" (
  order: Order,
  between: Between,
  convention: Order?,
) {
  for first in Cell.all.filter(cell => not cell.text.ends_with("Name")) {
    for second in Cell.all.filter(cell => cell != :word_before) {
      (one, other) = if order == :latitude_first { ("Lat", "Lon") } else { ("Lon", "Lat") }
      cells = ["gps_{other}", first.text.replace("@", one), second.text.replace("@", other)]
      for words in ["", "Park,"] {
        text = "{cells.join(between.text)}\n{words}{in_order(order, "37.7749", ",", "122.4194")}"
        [found] = find(text, convention) else panic("there's one pair")
        is_refused = found.reading is :refused(_)
        expect (text, is_refused) == (text, not (first.is_only_label and second.is_only_label))
      }
    }
  }
}

test "a heading that agrees with its column names still gives the order" (order: Order) {
  text = "Start {in_order(order, "Lat", ",", "Lon")}\n"
  expect rewrite("{text}2.5;2.5", :decimal_degrees).text
    == "{text}{in_order(order, "2.5°N", ";", "2.5°E")}"
}
