// A compass letter or word that something has parted from its number.

import ./outcomes { outcome, refuses }

test "a pair is refused if a mangled mark or a line break parts it from its W" {
  expect refuses(`40°42'46"N, 74°00'22&Prime;W`, `40°42'46"N, 74°00'22`)
  expect refuses(`40°42'46"N, 74°00'22 " W`, `40°42'46"N, 74°00'22`)
  expect refuses("lat 40.7128, lon 74.0060&nbsp;W", "lat 40.7128, lon 74.0060")
  expect refuses("40.7128° N, 74.0060°\nwest of Greenwich", "40.7128° N, 74.0060°")
  expect refuses("S\n33.8688, E 151.2093", "33.8688, E 151.2093")
}

test "so is one that punctuation parts from its south or west" {
  pair = "37.7749, 122.4194"
  layout = each("@, W", "@ - west.", "@;N;W", "@ N/W", "S. @", "south: @", "lat/lon S/E: @")
  expect refuses(layout.replace("@", pair), pair)
}

test "a name, a phrase or another line isn't a pair's direction" {
  layout = each(
    "Key West,@",
    "in the U.S. @",
    "s = @",
    "@, south of the bridge",
    "@, west-facing",
    "@,W12",
    "@,São Paulo",
    "@\nWest",
    "S\n@",
    "@ (west entrance)",
    "(the far west) @",
  )

  expect outcome(layout.replace("@", "37.7749, 122.4194"))
    == layout.replace("@", "37.7749°N, 122.4194°E")
}

test "nor is another pair's letter, or one past a blank line" {
  expect outcome("1N 2W | 37.7749, 122.4194 | S3.5 E4.5")
    == "1°N, 2°W | 37.7749°N, 122.4194°E | 3.5°S, 4.5°E"
  expect outcome("37.7749N, 122.4194\n\nW") == "37.7749°N, 122.4194°E\n\nW"
}

test "a direction changes nothing if its angle agrees, or has a letter of its own" {
  expect outcome("37.7749, -122.4194, N, W") == "37.7749°N, 122.4194°W, N, W"
  expect outcome("37.7749N, 122.4194, S") == "37.7749°N, 122.4194°E, S"
}

test "a pair stays ambiguous only if one of its readings agrees with the direction" {
  expect outcome("40.7128, -74.0060, W") == "40.7128, -74.0060, W <ambiguous 40.7128, -74.0060>"
  expect refuses("40.7128, 74.0060, W", "40.7128, 74.0060")
}
