// An angle that goes on past where it can be read.

import mapcoords { Order, find }
import ./helpers/noise { Noise, text_of }
import ./helpers/outcomes { outcome, refuses }

test "a pair is refused if its last angle may go on" {
  expect refuses("N 40°42', W 74°\n30'", "N 40°42', W 74°")
  expect refuses(`40°42'46"N, 74°30&prime;22&Prime;W`, `40°42'46"N, 74°30`)
  expect refuses("lat 40°, lon 74 degrees{each(",", " and")} 30 minutes", "lat 40°, lon 74 degrees")
  expect refuses("N 40.712 W 74{each("·", "&middot;", "\u{66b}")}006", "N 40.712 W 74")
  expect refuses("N 40.5 W 74 00 22 15", "N 40.5 W 74")
}

test "so is one that ends with a fraction" {
  expect refuses("N 40°42' W 74°30{each("½", " ¾", "⅓", " 1/2")}'", "N 40°42' W 74°30")
}

test "so is one whose first angle may have begun earlier" {
  pair = "42.767 N, 74°00.360' W"
  expect refuses("{each("40 ", "40°\n", "40°, ", "40d ", "40 degrees,\n")}{pair}", pair)
}

test "other numbers beside a pair are still ignored" {
  layout = each("12, @, 12", "12 | @|12", "@;12", "@\n12", "@, 5 min walk", "@ (30\")", "@\n\n30\"")
  expect outcome(layout.replace("@", "N40°42' W74°30'")) == layout.replace("@", "40.70°N, 74.50°W")
  expect outcome("site 3 40°42'N 74°30'W") == "site 3 40.70°N, 74.50°W"
  expect outcome("3, N40.7 W74°30'") == "3, 40.7°N, 74.50°W"
  expect outcome("3, -40.712, 74°30'W") == "3, 40.712°S, 74.50°W"
  expect outcome("40°42'N 74°W, 30'") == "40.70°N, 74°W, 30'"
  expect outcome("N40°42' W74.5, 30'") == "40.70°N, 74.5°W, 30'"
}

test "an angle with its own degree sign, or with three digits, isn't another's minutes" {
  expect outcome(`1. 40°42'N 74°00'22"W`) == "1. 40.70°N, 74.0061°W"
  expect outcome("1. 122.4W 37°30'N") == "1. 37.50°N, 122.4°W"
}

test "another pair's number isn't part of this one" {
  expect outcome("N40°42' W74°\n41.5N 73°30'W") == "40.70°N, 74°W\n41.5°N, 73.50°W"
}

// The angle may be split at each ~.
table Angles  | latitude: Str            | longitude: Str {
  minutes     | "40°~42'"                | "74°~30'"
  unmarked    | "40°~42.767"             | "74°~00.360"
  seconds     | `40°~42'~46.1"`          | `74°~00'~21.6"`
  words       | "40 degrees ~42 minutes" | "74 degrees ~30 minutes"
  only_spaces | "40 ~42 ~46"             | "74 ~00 ~22"
}

const layouts: List<Text> = ["@ N, # W", "N @, W #", "N @ W #", "lat @, lon -#", "@, -#", "@ N, -#"]

test "a pair with noise inside an angle is read as it would be without, or not at all" (
  drawn: List<Noise>,
  angles: Angles,
  convention: Order,
) {
  noise = "{text_of(drawn)}{each(" ", "\n", "\r\n", "\r\r\n")}"
  for layout in layouts {
    pieces = layout.replace("@", angles.latitude).replace("#", angles.longitude).split('~').list()
    intact = find(pieces.join(""), convention).map(found => found.reading)
    for split in 1..pieces.size {
      text = "{pieces[..split].join("")}{noise}{pieces[split..].join("")}"
      is_right = find(text, convention)
        .all(found => found.reading is :refused(_) or intact.has(found.reading))

      expect (text, is_right) == (text, true)
    }
  }
}
