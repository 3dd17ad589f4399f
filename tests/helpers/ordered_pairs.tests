// Pairs and headings that have an order, for tests that put one after the other.

import mapcoords { Order }

// `order` is the one that its letters or its size give it.
pub table OrderedPair | text: Str            | order: Order? {
  either_way          | "2.2945, 48.8584"    | none
  short               | "2.5; 48.5"          | none
  with_minutes        | "2°17' 48°51'"       | none
  two_lines           | "2.2945,\n48.8584"   | none
  by_size             | "-33.8688, 151.2093" | :latitude_first
  by_letter           | "74.0060W 40.7128N"  | :longitude_first
  lettered_lines      | "40.7128N\n74.0060W" | :latitude_first
}

pub fn heading(order: Order) -> Str {
  if order == :latitude_first { "lat, lon" } else { "lon/lat" }
}
