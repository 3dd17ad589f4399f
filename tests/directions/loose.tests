// A compass letter or word that something has parted from its number.

import mapcoords { Order, Position, find }
import ../helpers/noise { Noise, text_of }
import ../helpers/outcomes { outcome, refuses }

test "a pair is refused if a mangled mark or a line break parts it from its W" {
  expect refuses(`40°42'46"N, 74°00'22&Prime;W`, `40°42'46"N, 74°00'22`)
  expect refuses(`40°42'46"N, 74°00'22 " W`, `40°42'46"N, 74°00'22`)
  expect refuses("lat 40.7128, lon 74.0060&nbsp;W", "lat 40.7128, lon 74.0060")
  expect refuses("40.7128° N, 74.0060°\nwest of Greenwich", "40.7128° N, 74.0060°")
  expect refuses("S\n33.8688, E 151.2093", "33.8688, E 151.2093")
}

test "so is one that punctuation parts from its south or west" {
  pair = "37.7749, 122.4194"
  layout = each("@, W", "@ - west.", "@;N;W", "@ N/W", "S. @", "south: @", "lat/lon S/E: @")
  expect refuses(layout.replace("@", pair), pair)
}

test "a name, a phrase or another line isn't a pair's direction" {
  layout = each(
    "Key West,@",
    "in the U.S. @",
    "s = @",
    "@, south of the bridge",
    "@, west-facing",
    "@,W12",
    "@,São Paulo",
    "@\nWest",
    "S\n@",
    "@ (west entrance)",
    "(the far west) @",
  )

  expect outcome(layout.replace("@", "37.7749, 122.4194"))
    == layout.replace("@", "37.7749°N, 122.4194°E")
}

test "nor is another pair's letter, or one past a blank line" {
  expect outcome("1N 2W | 37.7749, 122.4194 | S3.5 E4.5")
    == "1°N, 2°W | 37.7749°N, 122.4194°E | 3.5°S, 4.5°E"
  expect outcome("37.7749N, 122.4194\n\nW") == "37.7749°N, 122.4194°E\n\nW"
}

test "a direction changes nothing if its angle agrees, or has a letter of its own" {
  expect outcome("37.7749, -122.4194, N, W") == "37.7749°N, 122.4194°W, N, W"
  expect outcome("37.7749N, 122.4194, S") == "37.7749°N, 122.4194°E, S"
}

test "a pair stays ambiguous only if one of its readings agrees with the direction" {
  expect outcome("40.7128, -74.0060, W") == "40.7128, -74.0060, W <ambiguous 40.7128, -74.0060>"
  expect refuses("40.7128, 74.0060, W", "40.7128, 74.0060")
}

test "a short pair is refused for the same reason with a convention as without" {
  expect find("7.5, 0.500, W", each(Order.all)) == find("7.5, 0.500, W")
}

// Each ~ is noise, and ^ may be a line break. Each place is south, or else west.
table Place      | text: Str                       | is_south: Bool {
  plain          | "37.7749, 122.4194~W"           | false
  plain_word     | "37.7749, 122.4194~west"        | false
  both_after     | "37.7749, 122.4194~N ~W"        | false
  longitude_last | "122.4194, 37.7749~South"       | true
  labeled        | "lat 37.7, lon 122.4~W"         | false
  headed         | "lat/lon: 37.7, 22.4~W"         | false
  one_letter     | "37.7749°N, 22.4194°~^W"        | false
  small_letter   | "37.7749 N, 22.4194~^w"         | false
  with_seconds   | `37°46'30"N, 122°25'10~^W`      | false
  in_sentence    | "37.7 N, 122.4~^west of London" | false
  plain_before   | "S~33.8688, 151.2093"           | true
  word_before    | "south~33.8688, 151.2093"       | true
  label_between  | "south~lat 33.8, lon 151.2"     | true
  letters_before | "We camped at S^~33.8, E 151.2" | true
}

test "no south is read as north, or west as east, whatever parts it from its number" (
  drawn: List<Noise>,
  convention: Order?,
) {
  line_break = each("", "\n", "\r\n", "\r\r\n")
  for place in Place.all {
    text = place.text.replace("^", line_break).replace("~", text_of(drawn))
    for found in find(text, convention) {
      readings: List<Position> = match found.reading {
        :position(position, _, _) => [position]
        :ambiguous(one, other) => [one, other]
        :refused(_) => continue
      }

      keeps_side = readings.any(position => {
        if place.is_south { position.latitude.is_negative } else { position.longitude.is_negative }
      })

      expect (text, keeps_side) == (text, true)
    }
  }
}

test "a loose direction counts for a pair that's neither the first nor the last" {
  middle = "\nsouth: 33.8688, 151.2093\n37.7749, 122.4194, W\n"
  listed = "<refused 33.8688, 151.2093> <refused 37.7749, 122.4194>"
  expect outcome("Camp 40.7N 74.0W{middle}Hut 41.5N 73.5W")
    == "Camp 40.7°N, 74.0°W{middle}Hut 41.5°N, 73.5°W {listed}"
}

test "each paragraph's place is read as if it were alone" (
  places: List<Place>,
  convention: Order?,
) {
  lines = places.map(place => "Then {place.text.replace("^", "").replace("~", " * ")} today.")
  alone = lines.flat_map(line => find(line, convention).map(found => found.reading))
  expect find(lines.join("\n\n"), convention).map(found => found.reading) == alone
}

test "a letter that touches the other number isn't trusted while one is left over" {
  expect refuses("N 40.712W 74.006", "40.712W 74.006")
}

test "however its letters are spaced, a pair is read as it was meant or refused" (order: Order) {
  (one, other) = if order == :latitude_first { ("N", "E") } else { ("E", "N") }
  pieces = each([one, "40.712", other, "74.006"], ["40.712", one, "74.006", other])
  text = "{pieces[0]}{each("", " ")}{pieces[1]}{each("", " ")}{pieces[2]}{each("", " ")}{pieces[3]}"
  for found in find(text) {
    if found.reading is :position(_, read_order, _) { expect (text, read_order) == (text, order) }
  }
}

test "a stray letter or figure at the end of a chain doesn't shift the others" {
  expect outcome("Gate E 40.7 north 74.0 west") == "Gate E 40.7°N, 74.0°W"
  expect outcome("5° N 40°42' W 74°00'") == "5° 40.70°N, 74.00°W"
}

test "a small letter doesn't belong to the number after it" {
  expect refuses("n 40.7 w 74.0", "40.7 w 74.0")
}
