// A label before a pair's first number, which may not be that number's own.

import mapcoords { Order, find }
import ./helpers/noise { Noise, text_of }
import ./helpers/outcomes { is_unclear, outcome }

const paris = "48.8584, 2.2945"

test "a pair is refused if its one label may be the end of a heading that isn't known" {
  convention: Order? = each(none, :latitude_first, :longitude_first)
  (lead, pair) = each(
    ("Latitude &amp; ", "Longitude: {paris}"),
    ("Latitude \u{2013} ", "Longitude: {paris}"),
    ("Lat | ", "Lon: {paris}"),
    ("at a latitude and\n", "longitude of {paris}"),
    ("Longitude &amp; ", "Latitude: 2.2945, 48.8584"),
  )

  expect is_unclear("{lead}{pair}", pair, convention)
}

test "so is one whose label may end a sentence" {
  pair = "{each("longitude", "Latitude")}. {paris}"
  expect is_unclear("I fixed the {pair}", pair, each(none, :latitude_first, :longitude_first))
}

test "a known heading, a short label with a full stop, and two labels still give the order" {
  top = each("Latitude & Longitude: ", "Lat. ", "lat/lon: lat ", "lat,lon\nParis: lat ")
  expect outcome("{top}{paris}") == "{top}48.8584°N, 2.2945°E"
  expect outcome("The latitude is wrong. Try lon 2.2945, lat 48.8584")
    == "The latitude is wrong. Try lon 2.2945°E, lat 48.8584°N"
}

test "so does one label, past a number, a blank line or its own axis's label" {
  top = each("", "The latitude is 12 km out. ", "latitude\n \n", "Mind the longitude! ", "flat ")
  expect outcome("{top}longitude 2.2945, 48.8584") == "{top}longitude 2.2945°E, 48.8584°N"
}

test "such a pair keeps a problem of its own" {
  expect find("Lat | Lon: 37.7749, -122.4194")[0].reading == :refused(:out_of_range)
}

// The first label is <, the second is >, and each ~ is noise.
table Joined | text: Str {
  plain      | "<~>: "
  wrapped    | "at a <~\n~> of "
  with_words | "<~ and also ~> = "
  with_datum | "< (WGS84)~> "
  in_prose   | "The drive was long; <~ > of "
}

test "whatever joins two labels, the pair after them is never read in the other order" (
  drawn: List<Noise>,
  order: Order,
  has_convention: Bool,
) {
  labels = each(["lat", "lon"], ["Latitude", "Longitude"], ["LAT.", "LNG."])
  (one, other) = if order == :latitude_first { (0, 1) } else { (1, 0) }
  for joined in Joined.all {
    top = joined.text.replace("<", labels[one]).replace(">", labels[other])
    text = "{top.replace("~", text_of(drawn))}{paris}"
    for found in find(text, if has_convention { order } else { none }) {
      if found.reading is :position(_, read_order, _) { expect (text, read_order) == (text, order) }
    }
  }
}
