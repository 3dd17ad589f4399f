// Text after a pair that looks like the end of its last angle.

import mapcoords { Style, rewrite }
import ./helpers/outcomes { outcome, refuses }

test "the quote that closes a quotation isn't deleted as a mark" {
  expect refuses("'N 40° 42.767 W 74° 00.360'", "N 40° 42.767 W 74° 00.360'")
  expect refuses(`{"at": "N 40°42'46 W 74°00'22"}`, `N 40°42'46 W 74°00'22"`)
}

test "a duration or a height isn't taken for the last angle's seconds" {
  pair = "N 40°42' W 74°30' {each("5 min", "30 seconds", "12'")}"
  expect refuses("{pair} away", pair)
}

test "marks that differ are still read where they can only be the angle's" {
  expect outcome(`40°42'46 N, 74°00'22" W`) == "40.7128°N, 74.0061°W"
  expect outcome(`N 40°42'46'' W 74°00'22"`) == "40.7128°N, 74.0061°W"
  expect outcome("N 40° 42' 46' W 74° 00' 22'") == "40.7128°N, 74.0061°W"
  expect outcome("N 40°42' W 74°00'22''") == "40.70°N, 74.0061°W"
  expect outcome(`N 40° 42' W 74° 00' 22"`) == "40.70°N, 74.0061°W"
  expect outcome("N 40 deg W 74 deg 30 min") == "40°N, 74.50°W"
}

table Angles   | latitude: Str | longitude: Str {
  degrees      | "40°"         | "74°"
  decimal      | "40.712"      | "74.006"
  minutes      | "40°42'"      | "74°30'"
  bare_minutes | "40° 42.767"  | "74° 00.360"
  seconds      | `40° 42' 46"` | `74° 00' 22"`
  bare_seconds | "40°42'46"    | "74°00'22"
  two_quotes   | "40°42'46''"  | "74°00'22''"
  one_quote    | "40°42'46'"   | "74°00'22'"
  only_spaces  | "40 42 46"    | "74 00 22"
}

const layouts: List<Text> = ["@N #W", "N @ W #", "lat @, lon -#", "lat/lon: @, -#"]

// Where the pair ends is known here, so the answer doesn't depend on what was found.
test "what's around a pair survives, and changes nothing in it but whether it's read" (
  style: Style,
) {
  around = each(
    "'@'",
    `"@"`,
    "‘@’",
    "“@”",
    "`@`",
    "''@''",
    `\"@\"`,
    "&quot;@&quot;",
    "&#39;@&#39;",
    "@ 5 min walk",
    "@ 20 minutes later",
    "@ 30 sec exposure",
    "@ 12 people",
    "@ second cairn",
  )

  for angles in Angles.all {
    for layout in layouts {
      pair = layout.replace("@", angles.latitude).replace("#", angles.longitude)
      alone = rewrite(pair, style).text
      text = around.replace("@", pair)
      result = rewrite(text, style).text
      if result != text { expect (text, result) == (text, around.replace("@", alone)) }
    }
  }
}

test "a doubled seconds mark goes whole from the last angle if the first has one too" {
  expect outcome(`A,"N 40°42'46"" W 74°00'22"""`) == `A,"40.7128°N, 74.0061°W"`
  expect outcome(`"N 40°42'46" W 74°00'22""`) == `"40.7128°N, 74.0061°W"`
}

fn as_csv_cell(text: Str) -> Text { "\"{text.replace(`"`, `""`)}\"" }

test "a pair in a CSV cell becomes what it would outside one" (style: Style) {
  layout =
    each("N @ W #", "@N #W", "@N, -#", "W # N @", "@ N, # west", "Lat: @N\nLon: -#", "@N,\n-#")

  pair = layout.replace("@", `40°42'46"`).replace("#", each(`74°00'22"`, `74° 00' 21.6"`))
  text = each("@", "at @ today", "@ (west)", "@, 12").replace("@", pair)
  outside = rewrite(text, style)
  inside = rewrite("A,{as_csv_cell(text)},B", style)

  // Quotes in a rewritten pair aren't doubled.
  cell = if outside.text == text { as_csv_cell(text) } else { "\"{outside.text}\"" }
  expect inside.text == "A,{cell},B"
  expect inside.refused.size == outside.refused.size
}
