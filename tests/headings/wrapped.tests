// A heading that a line break has cut in two.

import mapcoords { Order, find }
import ../helpers/outcomes { is_unclear, outcome }
import ../helpers/wrapping { wrapped }

const paris = "2.2945, 48.8584"

table Wrapped | text: Str {
  before_line | "longitude and\nlatitude\n@"
  in_sentence | "The longitude\nand latitude are @"
  with_notes  | "Lon (deg),\nLat (deg): @"
  inside_note | "Lon (decimal\ndegrees), Lat (deg): @"
  bracketed   | "(lon,\nlat): @"
  quoted      | "> lon/\n> lat of the tower: @"
  after       | "@ (lon,\nlat)"
  after_comma | "@, lon/\nlat"
}

test "no pair is read against a wrapped heading" {
  expect is_unclear(each(Wrapped.all).text.replace("@", paris), paris, :latitude_first)
}

test "it supplies no order, but a convention that agrees is followed" {
  layout = each(Wrapped.all).text
  text = layout.replace("@", paris)
  expect outcome(text) == "{text} <ambiguous {paris}>"
  expect outcome(text, :longitude_first) == layout.replace("@", "2.2945°E, 48.8584°N")
}

test "its second label isn't the first number's, even past a note with a number" {
  pair = "Lat: {paris}"
  expect is_unclear("Lon [-180, 180],\n{pair}", pair, each(Order.all))
}

test "labels aren't a heading across a blank line, or if the second is a labeled pair's" {
  top = each("lon,\n\nlat of the tower: ", "It was long\nlat 1°N, lon 2°E, then ")
  expect outcome("{top}48.8584, 2.2945", :latitude_first) == "{top}48.8584°N, 2.2945°E"
}

test "brackets that open on the next line still aren't the pair's" {
  expect outcome("48.8584, 2.2945\n(lon, lat)", :latitude_first)
    == "48.8584°N, 2.2945°E\n(lon, lat)"
}

// The first label is <, the second is >, and a line may be wrapped at each ~.
table Heading | text: Str {
  slash       | "<~/~>"
  comma       | "<,~>"
  semicolon   | "<;~>"
  words       | "<~and~>"
  notes       | "<~(decimal~degrees),~>~(decimal~degrees)"
  limits      | "<~[-180,~180]~&~>"
}

// The heading is #, and a pair is @.
table Sentence | text: Str {
  colon        | "#: @"
  list         | "At a # of @; @"
  verb         | "The # are @"
  above        | "#\nPier @\nHut @"
  bracketed    | "(#): @"
  after        | "@ (#) is the tower"
  remark       | "@ (in # order)"
}

test "wherever a heading is wrapped, no pair is read against it" (
  wraps: u8,
  order: Order,
  convention: Order?,
) {
  line_break = each("\n", "\r\n", "\n> ")
  (one, other) = if order == :latitude_first { ("lat", "longitude") } else { ("long", "latitude") }
  for heading in Heading.all {
    labels = heading.text.replace("<", one).replace(">", other)
    for sentence in Sentence.all {
      text = sentence.text.replace("#", wrapped(labels, line_break, wraps)).replace("@", paris)
      for found in find(text, convention) {
        if found.reading is :position(_, found_order, _) {
          expect (text, found_order) == (text, order)
        }
      }
    }
  }
}

test "a heading may be wrapped by CR CR LF" {
  top = "Lon (deg),\r\r\nLat (deg): "
  expect outcome("{top}151.2093, -33.8688") == "{top}151.2093°E, 33.8688°S"
  expect is_unclear("{top}-33.8688, 151.2093", "-33.8688, 151.2093")
}
