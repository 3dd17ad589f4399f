// Rewrites large texts, including ones that would stall a scanner that looked back or ahead too
// far.

import mapcoords { rewrite }

data WrongText { name: Text }

fn check(name: Str, text: Str, expected: Str) {
  started = Clock.monotonic()
  if rewrite(text, :degrees_minutes).text != expected { fail WrongText { name } }
  Console.print("{name}: {text.size} bytes in {Clock.monotonic() - started}")
}

fn main() {
  prose = "We walked 12 km along the ridge, and had lunch at the second cairn by 12:30. ".repeat(9)
  check(
    "notes",
    "{prose}Camp is at 40.7128N 74.0060W.\n".repeat(10_000),
    "{prose}Camp is at 40°42.768'N, 74°00.360'W.\n".repeat(10_000),
  )

  check("track", "-122.419,37.774\n".repeat(100_000), "37°46.44'N, 122°25.14'W\n".repeat(100_000))
  check("digits", "0.{"3".repeat(100_000)}S 1E", "0°19.{"9".repeat(99_998)}8'S, 1°E")

  check(
    "named rows",
    "name;lon;lat\n{"Pier;-122.419;37.774\n".repeat(100_000)}",
    "name;lon;lat\n{"Pier;122°25.14'W;37°46.44'N\n".repeat(100_000)}",
  )

  check(
    "column names",
    "\"gps_lon\",\"gps_lat\"\nPier,-122.419,37.774\n".repeat(100_000),
    "\"gps_lon\",\"gps_lat\"\nPier,122°25.14'W, 37°46.44'N\n".repeat(100_000),
  )

  for first_line in ["37.774,\n", "37.774\n"] {
    list = "{first_line}{"-122.419; 37.774,\n-122.419; 37.774\n".repeat(50_000)}-122.419"
    check("wrapped list", list, list)
  }

  check(
    "track below a number",
    "0.5\n{"-122.419,37.774\n".repeat(100_000)}",
    "0.5\n{"37°46.44'N, 122°25.14'W\n".repeat(100_000)}",
  )

  check("heights", "1N 2E 10.5\n".repeat(100_000), "1°N, 2°E 10.5\n".repeat(100_000))
  check("lone labels", "<lat 1N, 2E> ".repeat(100_000), "<lat 1°N, 2°E> ".repeat(100_000))

  labels = "{"lat (a) | ".repeat(200_000)}lon 1.5, 2.5"
  check("many labels", labels, labels)

  aside = "Lat (°S), Lon\nA 1.5, 2.5 ({"in lat, lon order ".repeat(200_000)})\nB 1N 2E"
  check("long aside", aside, aside)

  wide = "{"a_lat,".repeat(200_000)}\n"
  check("wide table", wide, wide)

  geojson = `{"coordinates": [` + "[-122.419, 37.774],\n".repeat(100_000) + "[0, 0]]}"
  check("GeoJSON", geojson, geojson)

  for piece in [
    `"a":[`,
    `"a":[1.111,2.222],`,
    `\"`,
    `"`,
    "(",
    "(west)",
    "(deg W)",
    "(lat/lon (W))",
    ")",
    "°W,",
    "°W,1.5,\n",
    "lat (",
    "lat (a) ",
    "long;lat ",
    "lat;lon N ",
    "1.5, 2.5 (lon, lat): ",
    "1.5 (lon, lat): ",
    "(lon, lat of ",
    "1.5, 2.5 (in lon, lat order) ",
    "1.5, 2.5 (in ",
    "1.5, 2.5 (lat) ",
    "1.5, 2.5 (a lat 1.5 to 1.5, 2.5 (a lat)) ",
    "1,",
    "a1,",
    "1,1.5 ",
    "1.5,N,2.5,W,",
    "1.5,N 2 ",
    "lat/lon: 1,2.5,3.5 ",
    "1°30'.5N 2°07'.6W ",
    "1,40.7128,-74.0060\n",
    "1,40 42 46 N,74 00 22 W ",
    "lat (\n",
    "lon,\nlat (a) ",
    "1.5, 2.5 (lon,\nlat) ",
    "0.5\n1.5, 2.5\n",
  ] {
    text = piece.repeat(200_000)
    check("repeated <{piece}>", text, text)
  }

  for piece in ["<", ">", "&a", "a;", "N/", "*"] {
    margin = piece.repeat(200_000)
    check("margins of <{piece}>", "{margin}| 1N 2E |{margin}", "{margin}| 1°N, 2°E |{margin}")
  }

  for piece in ["1", "1 ", "1.5, ", "1.5 N ", "1.", "lat/lon 1 ", "a.", " ", "-", "1°"] {
    text = piece.repeat(200_000)
    check("repeated <{piece}>", text, text)
  }
}
