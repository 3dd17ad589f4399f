// What `rewrite` writes and lists.

import mapcoords { Rewritten, format, rewrite }
import ./helpers/outcomes { in_decimal }

test in_decimal {
  `Café ("40°42'46"N 74°0'22"W").`     => `Café ("40.7128°N, 74.0061°W").`
  "W 0° 07.656 N 51° 30.444 'the oak'" => "51.50740°N, 0.12760°W 'the oak'"
  "-122.4194,37.7749; 1N 2E"           => "37.7749°N, 122.4194°W; 1°N, 2°E"
  "40N 74W to 41N 73W"                 => "40°N, 74°W to 41°N, 73°W"
  "Lon: -0.5\r\nLat: -0.25\r\n"        => "Lon: 0.5°W\r\nLat: 0.25°S\r\n"
  "40° south latitude, 74 longitude"   => "40°S latitude, 74°E longitude"
  "camp\t40.7N\t74.0W\t12"             => "camp\t40.7°N\t74.0°W\t12"
  `10°59'60"N 0°60'E`                  => "11.0000°N, 1.00°E"
  "lon/lat: -74.0 40.7"                => "lon/lat: 74.0°W, 40.7°N"
  "1N 2E\n3N\n\n4E\n"                  => "1°N, 2°E\n3N\n\n4E\n"
  "No places here."                    => "No places here."
}

test "pairs that are left alone are listed" {
  text = "A 40.7128, -74.0060 B 95N 10E C 1N 2E"
  result = rewrite(text, :degrees_minutes)
  expect result.text == "A 40.7128, -74.0060 B 95N 10E C 1°N, 2°E"

  [pair] = result.ambiguous else panic("one is ambiguous")
  expect (pair.text, pair.start, pair.end) == ("40.7128, -74.0060", 2, 19)
  expect format(pair.latitude_first, :decimal_degrees) == "40.7128°N, 74.0060°W"
  expect format(pair.longitude_first, :decimal_degrees) == "74.0060°S, 40.7128°E"

  [refused] = result.refused else panic("one is refused")
  expect (refused.text, refused.problem) == ("95N 10E", :out_of_range)
}

test "the signed style has its own order, but numbers stay with their labels" {
  result = rewrite("40.7128, -74.0060 or lat 1S lon 2E", :signed(:longitude_first), :latitude_first)
  expect result.text == "-74.0060, 40.7128 or lat -1 lon 2"
}

test "a limit on places rounds, and carries" {
  result = rewrite("10.99999N 179.99999W", :degrees_minutes_seconds, max_places: 0)
  expect result.text == `11°00'00"N, 180°00'00"W`
}

test "digits beyond any float's are converted exactly" {
  third = "3".repeat(6000)
  result = rewrite("0.{third}S 1E", :degrees_minutes)
  expect result.text == "0°19.{"9".repeat(5998)}8'S, 1°E"
}

test "a letter that's written against the next word still reads as a letter" {
  once = rewrite("74.1W\n40.7128, 74°00'/N", :degrees_minutes, :latitude_first).text
  expect once == "74.1W\n40°42.768'N, 74°00'E/N"
  expect rewrite(once, :degrees_minutes, :latitude_first).text == once
}

test "a carry may reach the date line, and a south that rounds to zero keeps its sign" {
  text = `Buoy: 0°00'29"S 179°59'59.99"W`
  expect rewrite(text, :degrees_minutes, max_places: 0)
    == Rewritten { text: "Buoy: 0°00'S, 180°00'W", ambiguous: [], refused: [] }
  expect rewrite(text, :signed(:longitude_first), max_places: 1)
    == Rewritten { text: "Buoy: -180.0, -0.0", ambiguous: [], refused: [] }
}
