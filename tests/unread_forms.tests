// Ways of writing a place that aren't read, but have to be listed.

import mapcoords { Order, Style }
import ./helpers/outcomes { outcome, refuses }

test "a pair with a comma or a semicolon before each letter is listed" {
  text = each("37.7749,N,122.4194,W", "37.7749; N; 122.4194; W")
  expect refuses(text, text)
}

table Angles  | first: Str  | second: Str {
  whole       | "37"        | "122"
  decimal     | "37.7749"   | "22.4194"
  marked      | "37.7°"     | "122.4°"
  seconds     | `37°46'30"` | `122°25'10"`
  colons      | "37:46:30"  | "122:25:10"
  only_spaces | "37 46 30"  | "122 25 10"
  receiver    | "3746.494"  | "12225.164"
}

table Letters   | first: Str | second: Str {
  north_east    | "N"        | "E"
  south_west    | "S"        | "W"
  longitude_led | "W"        | "N"
  small         | "n"        | "w"
  words         | "north"    | "West"
}

table Before | text: Str {
  comma      | ","
  spaced     | ", "
  semicolon  | ";"
  padded     | " ; "
}

const surroundings: List<Text> = ["@", "At @ today", "Pier,@,12", "lat/lon: @", "(@)", "a;b\n@\n"]

test "a lettered pair is still listed, whole, with a comma or a semicolon before each letter" (
  angles: Angles,
  letters: Letters,
  before: Before,
  style: Style,
  convention: Order?,
) {
  pair = each("@,#", "@, #", "@; #", "@ #", "@ / #", "@ and #", "lat: @, lon: #")
    .replace("@", "{angles.first}{before.text}{letters.first}")
    .replace("#", "{angles.second}{before.text}{letters.second}")

  for around in surroundings {
    expect refuses(around.replace("@", pair), pair, convention, style)
  }
}

test "each such pair is listed, and the pairs beside it are still rewritten" {
  pair = "37.7749,N,122.4194,W"
  gap = each(",", " ", "\n")
  expect outcome("1.5N 2.5W{gap}{pair}{gap}{pair}{gap}3N 4W")
    == "1.5°N, 2.5°W{gap}{pair}{gap}{pair}{gap}3°N, 4°W <refused {pair}> <refused {pair}>"
}

test "letters that lead their numbers, and flags after a pair, aren't that form" {
  layout = each("12.5, @", "@, north of the pier", "@,N,5,N")
  pair = each("N 37.7749, W 122.4194", "N37.7749,W122.4194")
  expect outcome(layout.replace("@", pair)) == layout.replace("@", "37.7749°N, 122.4194°W")
  expect outcome("37.7749,-122.4194,N,5,N") == "37.7749°N, 122.4194°W,N,5,N"
  expect outcome("N 40 42 46, W 74 00 22, north of it") == "40.7128°N, 74.0061°W, north of it"
}

test "a lettered pair with a mark before a decimal point is listed" {
  text = each("51°30'.5N 0°07'.6W", `40°42'46".1N 74°00'21".6W`)
  expect refuses(text, text)
}

// The decimals go at ~ or else at ^.
table Marked | latitude: Str           | longitude: Str {
  degrees    | "51~°^"                 | "0~°^"
  minutes    | "51°30~'^"              | "0°07~'^"
  spaced     | "51° 30~\u{2032}^"      | "000° 07~\u{2032}^"
  seconds    | `40°42'46~"^`           | `74°00'21~"^`
  two_quotes | "40° 42' 46~''^"        | "74° 00' 21~''^"
  mangled    | "40Â°42&#39;46~&quot;^" | "74Â°00&#39;21~&quot;^"
}

fn with_decimals(angle: Str, are_late: Bool) -> Text {
  angle.replace(if are_late { "^" } else { "~" }, ".25").replace("~", "").replace("^", "")
}

test "a lettered pair is listed, whole, if either angle has its mark before its decimals" (
  angles: Marked,
  style: Style,
  convention: Order?,
) {
  (first_is_late, second_is_late) = each((true, true), (true, false), (false, true))
  pair = each("@N #W", "N@ W#", "S @, E #", "# west and @ north", "@N,\n#W", "@N, -#")
    .replace("#", with_decimals(angles.longitude, second_is_late))
    .replace("@", with_decimals(angles.latitude, first_is_late))

  for around in surroundings {
    expect refuses(around.replace("@", pair), pair, convention, style)
  }
}

test "so is one in a CSV cell, where its marks are doubled" {
  pair = `40°42'46"".1N 74°00'21"".6W`
  expect refuses("A,\"{pair}\"", pair)
}

test "such numbers aren't listed if nothing says that they're a place" {
  text = each("51°30'.5, 0°07'.6", "20°.5 21°.3", "51°30'.5.2N 0°07'.6.1W")
  expect outcome(text) == text
}
